// What officers see of an opened tender, a tab at a time.
import browser
import widgets/tabs
import ../../share/flags { Percent }
import ../../share/job { Quantity }
import ../../src/awards { LastPrice }
import ./comparison { Comparison }
import ./prices_view { PricesView }
import ./spreadsheet
import ./tipping_view { TippingView }
import ./verdict { Verdict }
import ./what_if_view { WhatIfView }

pub table Tab | label: Str {
  summary     | "Summary"
  prices      | "Unit prices"
  tipping     | "Tipping points"
  what_if     | "What if"
}

// `compared` is none until the unit prices have come, and `children` is what builders see too.
pub view Analysis(id: Text, compared: Comparison?, edit tab: Tab, children: view()) {
  <tabs.Tabs
    id="analysis"
    aria-label="The bids"
    items={Tab.all}
    selected={@tab}
    on.select={@tab = value}
  >
    view label(item) { {item.label} }
  </tabs.Tabs>
  <tabs.Panel id="analysis" class="stack analysis">
    if compared is some(found) { <Findings id={id} compared={found} tab={edit @tab}/> }
    if @tab is :summary { children() }
  </tabs.Panel>
}

view Findings(id: Text, compared: Comparison, edit tab: Tab) {
  var tolerance: Percent = 25

  // What was tried for another tender means nothing here.
  task start_afresh { what_if_view.reset() }

  fn try_out(real: [Quantity]) {
    what_if_view.fill_in(real)
    @tab = :what_if
  }

  fn download(last_prices: [LastPrice?]) {
    sheet = spreadsheet.bid_table(compared, last_prices)
    Files.download(File([sheet], "{compared.job.title}.csv"))
  }

  match @tab {
    :summary => <Verdict compared={compared} tolerance={@tolerance} on.try_out={try_out(value)}>
      if compared.has_rivals() {
        <button on.click={@tab = :tipping}>"See every line"</button>
      }
    </Verdict>
    :tipping | :what_if if not compared.has_rivals() => <p class="empty">
      "It takes two complete bids to compare."
    </p>
    :tipping => <TippingView compared={compared}/>
    :what_if => <WhatIfView compared={compared}/>
    :prices => <PricesView
      id={id}
      compared={compared}
      tolerance={edit @tolerance}
      on.download={download(value)}
    />
  }
}
