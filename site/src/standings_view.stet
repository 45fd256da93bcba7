// The results of the opening, which everyone sees. Only those who run the tender have a comparison,
// which adds the risks.
import locale
import ../../share/money { Money }
import ../../share/risk { Risk }
import ../../src/opening { Standing }
import ./comparison { Comparison }
import ./figures { dollars }
import ./plain_table { PlainTable, numbers, words }

pub view StandingsView(standings: List<Standing>, compared: Comparison?) {
  live has_risks = compared?.has_rivals() == true
  live lowest = standings.first()?.total else 0
  live columns = [
    words("builder", "Builder"), numbers("total", "Total"), numbers("above", "Above the cheapest"),
    numbers("risk", "Risk"),
  ]

  <h2>"Ranking"</h2>
  if standings.is_empty() {
    <p class="empty">"Nobody bid on this job."</p>
  } else {
    <PlainTable
      rows={standings}
      id_of={row => row.builder.id}
      columns={if @has_risks { @columns } else { @columns[..3] }}
      label="Ranking"
      class="standings"
    >
      view cell(row, field) {
        match field {
          "builder" => <PlacedBuilder standing={row}/>
          "total" => if row.total is some(total) {
            <b>{dollars(total)}</b>
          } else {
            <span class="badge warning">"Incomplete"</span>
          }
          "risk" => if compared?.risk_of(row.builder.id) is some(found) {
            <RiskAmount risk={found}/>
          } else {
            "–"
          }
          else => if row.total is some(total) {
            {above(total, @lowest)}
          } else {
            <span class="muted">"Not ranked"</span>
          }
        }
      }
    </PlainTable>
  }
  if @has_risks {
    <small class="muted">
      "A bid's risk is the most that it could cost above another, with every line anywhere in its likely range."
    </small>
  }
}

pub view RiskAmount(risk: Risk) {
  <span class="risk">
    {dollars(risk.amount)}
    if risk.is_safest { " " <span class="badge success">"Safest"</span> }
  </span>
}

view PlacedBuilder(standing: Standing) {
  <span class="placed">
    <Place place={standing.place}/>
    <span>
      {standing.builder.name}
      if standing.is_own { " " <span class="badge primary">"You"</span> }
      if standing.email is some(email) { " " <small class="muted">{email}</small> }
    </span>
  </span>
}

pub view Place(place: Int?) {
  <span class="place" class.first={place == 1}>
    if place is some(number) { "{number} " } else { "– " }
  </span>
}

pub fn above(total: Money, lowest: Money) -> Text {
  if total == lowest { return "–" }
  if lowest == 0 { return dollars(total) }
  share = locale.percent(F64(total - lowest) / F64(lowest), decimals: 1)
  "{dollars(total - lowest)} ({share})"
}
