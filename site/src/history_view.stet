// What has happened to a tender, newest first.
import locale
import ../../share/history { Event, Happening }
import ./figures

pub view HistoryView(history: List<Event>) {
  <h2>"History"</h2>
  if history.is_empty() { <p class="muted">"Only officers can see a draft."</p> }
  <ol class="history">
    for i, event in history.reversed() key i {
      <li>
        <p>{describe(event.what)}</p>
        <small class="muted">
          {locale.date_time(event.at)}
          if event.officer is some(name) { " · {name}" }
        </small>
      </li>
    }
  </ol>
}

fn describe(what: Happening) -> Text {
  match what {
    :published(deadline) => "Published, with bids due on {figures.with_zone(deadline)}"
    :corrected => "The job was corrected"
    :extended(deadline) => "Deadline extended to {figures.with_zone(deadline)}"
    :canceled(reason) => "Canceled: {reason}"
    :opened => "Bids opened"
    :awarded(award) => "Awarded to {award.builder}"
    :rejected(reason) => "Every bid was rejected: {reason}"
  }
}
