import test_tabs { BrowserTab }

pub fn serve(tab: BrowserTab, name: Str, cut: Int) {
  tab.click("Call {name}")
  if cut < 35 { tab.type("Knife", "{cut}") }
  tab.click("Cut and serve")
}
