// What officers see of an opened tender, a tab at a time.
import browser
import widgets/tabs
import ../../share/flags { Percent }
import ../../share/job { Job, Quantity }
import ../../share/ranges { Likely }
import ../../share/ranking { Offer }
import ../../share/risk { Risk }
import ../../src/awards { LastPrice }
import ../../src/opening { Standing }
import ./firm_names
import ./prices_view { PricesView }
import ./margins
import ./spreadsheet
import ./tipping_view { TippingView }
import ./verdict { Verdict }
import ./what_if_view { WhatIfView }

pub table Tab | label: Str {
  summary     | "Summary"
  prices      | "Unit prices"
  tipping     | "Tipping points"
  what_if     | "What if"
}

// `children` is what builders see too.
pub view Analysis(
  id: Text,
  job: Job,
  likely: List<Likely>,
  standings: List<Standing>,
  offers: List<Offer>?,
  risks: List<Risk>,
  edit tab: Tab,
  children: view(),
) {
  <tabs.Tabs
    id="analysis"
    aria-label="The bids"
    items={Tab.all}
    selected={@tab}
    on.select={@tab = value}
  >
    view label(item) { {item.label} }
  </tabs.Tabs>
  <tabs.Panel id="analysis" class="stack analysis">
    if offers is some(opened) {
      <Findings
        id={id}
        job={job}
        likely={likely}
        offers={firm_names.told_apart(opened, standings)}
        risks={risks}
        tab={edit @tab}
      />
    }
    if @tab is :summary { children() }
  </tabs.Panel>
}

view Findings(
  id: Text,
  job: Job,
  likely: List<Likely>,
  offers: List<Offer>,
  risks: List<Risk>,
  edit tab: Tab,
) {
  live ranked = ranking.rank(job.quantities(), offers)
  live lines = margins.of(job, likely, @ranked)
  var tolerance: Percent = 25

  // What was tried for another tender means nothing here.
  task start_afresh { what_if_view.reset() }

  fn try_out(real: [Quantity]) {
    what_if_view.fill_in(real)
    @tab = :what_if
  }

  fn download(last_prices: [LastPrice?]) {
    sheet = spreadsheet.bid_table(job, likely, offers, risks, @lines, last_prices)
    Files.download(File([sheet], "{job.title}.csv"))
  }

  match @tab {
    :summary => <Verdict
      job={job}
      likely={likely}
      ranking={@ranked}
      tolerance={@tolerance}
      on.try_out={try_out(value)}
    >
      if @ranked.size > 1 {
        <button on.click={@tab = :tipping}>"See every line"</button>
      }
    </Verdict>
    :tipping | :what_if if @ranked.size < 2 => <p class="empty">
      "It takes two complete bids to compare."
    </p>
    :tipping => <TippingView ranking={@ranked} lines={@lines}/>
    :what_if => <WhatIfView job={job} offers={offers} estimated={@ranked}/>
    :prices => <PricesView
      id={id}
      job={job}
      offers={offers}
      ranking={@ranked}
      tolerance={edit @tolerance}
      on.download={download(value)}
    />
  }
}
