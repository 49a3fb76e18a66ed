// Reads the parts of the page that more than one file of scenes looks at.
import test_tabs { BrowserTab, css }
import ./committee { Committee }

// The chair's Agenda tab.
pub fn open_agenda(it: Committee) -> BrowserTab { it.chair.open_tab("/debates/{it.id}?tab=agenda") }

// Each dispute's kind, number and author, on the agenda.
pub fn items(tab: BrowserTab) -> List<Text> {
  (kinds, bylines) = (tab.texts(css(".agenda header b")), tab.texts(css(".agenda header .muted")))
  List.filled_by(kinds.size, i => "{kinds[i]}: {bylines[i]}")
}

// The numbers of the objections that the agenda lists as settled.
pub fn settled(tab: BrowserTab) -> List<Text> { tab.texts(css(".settled .point-link b")) }

// The number and author that each point in that part of the page is marked with.
pub fn signatures(tab: BrowserTab, part: Str) -> List<Text> { tab.texts(css("{part} .signature")) }

// The numbers of the objection and then the rebuttals that Accept's dialog quotes.
pub fn asked_about(tab: BrowserTab) -> List<Text> { tab.texts(css("dialog .words b")) }

// Each label that a dialog says its move would change.
pub fn preview(tab: BrowserTab) -> List<Text> { tab.texts(css(".preview li > span:not(.mark)")) }
