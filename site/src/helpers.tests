import test_tabs { BrowserTab, css }
import ./rules/cast { Child }
import ./rules/notebook { Question }
import ./script/interview { wording_of }

pub fn ask(tab: BrowserTab, name: Str, question: Question) {
  tab.click("Call {name}")
  tab.click(wording_of(question))
}

pub fn serve(tab: BrowserTab, name: Str, cut: Int, patter: Str = "Praise it") {
  tab.click("Call {name}")
  if cut < 35 { tab.type("Knife", "{cut}") }
  tab.click(patter)
  tab.click("Cut and serve")
}

// Serves everyone, in the order that suits the house cake, and takes a bow. All but the last are
// praised.
pub fn perform(tab: BrowserTab, cuts: [Int], last_patter: Str = "Praise it") {
  for i, name in ["Pip", "Lofty", "Olga", "Presto", "Tuppence", "Cinder", "Mimi"] {
    serve(tab, name, cuts[i], patter: if name == "Mimi" { last_patter } else { "Praise it" })
  }

  tab.click("Take your bow")
}

// The ropes that match the selector, each written as "child>plate".
pub fn drawn_ropes(tab: BrowserTab, selector: Str) -> List<Text> {
  var found = List<Text>()
  for child in Child.all {
    for plate in Child.all {
      for _ in 0..tab.count(css("{selector}[data-from={child.name}][data-to={plate.name}]")) {
        found.push("{child.name}>{plate.name}")
      }
    }
  }

  found
}
