// The helpers with which scenes use the page and read it back.
import test_tabs { BrowserTab, css, wait }

// ## Filling in forms

pub fn sign_in_by_form(tab: BrowserTab, name: Str, password: Str) {
  tab.type("Email", "{name}@example.com")
  tab.type("Password", password)
  tab.click("Sign in")
}

// Picks a part by typing the start of its name.
pub fn pick(tab: BrowserTab, picker: Str, typed: Str) {
  tab.type(picker, typed)
  tab.press("enter")
}

// Opens the dialog and fills it in, leaving the place as it's offered.
pub fn describe_change(tab: BrowserTab, name: Str, note: Str) {
  tab.click("Record a change")
  tab.type("Part that was changed", name)
  tab.type("What was done", note)
}

// ## Reading back

// Waits until an open page must have heard what others have done.
fn catch_up() { wait(15s) }

// The texts that `selector` finds, once the page has caught up.
pub fn shown(tab: BrowserTab, selector: Str) -> List<Text> {
  catch_up()
  tab.texts(css(selector))
}

// The tone sets its color: "found" is red, "searching" is amber, and "well" and "fixed" are green.
pub data ShownVerdict { tone: Text, headline: Text, detail: Text }

pub fn verdict(tab: BrowserTab) -> ShownVerdict {
  classes = tab.attribute(css(".verdict"), "class") else panic("no verdict")
  [headline, detail] = tab.texts(css(".verdict :is(h2, p)"))[..] else panic("not one verdict")
  ShownVerdict { tone: classes.replace("verdict ", ""), headline, detail }
}

// This first lets the page catch up.
pub fn expect_verdict(tab: BrowserTab, tone: Str, headline: Str, detail: Str) {
  catch_up()
  expect verdict(tab) == ShownVerdict { tone, headline, detail }
}

pub fn picked_names(tab: BrowserTab) -> List<Text> {
  tab.texts(css(".multi-select .chip")).map(chip => chip.replace(" ×", ""))
}

pub fn log_entries(tab: BrowserTab) -> List<Text> {
  tab.texts(css(".call-log :is(.call-badge, .change-badge)"))
}
