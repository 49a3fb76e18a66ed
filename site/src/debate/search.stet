// Finding a point by what's been typed.
import text_search
import widgets/combobox { Option }
import ../../../share/debate { Debate }
import ../../../share/point { Point }
import ./phrases { title_of }

// Whether a search finds this point.
pub fn matches(point: Point, search: Str) -> Bool {
  text =
    "{title_of(point.number)} {point.author.name} {point.wording.headline} {point.wording.detail}"
  text_search.contains(text, search.trim())
}

// The points that can be attacked and match what's been typed.
pub fn target_options(debate: Debate, search: Str) -> List<Option> {
  debate.argument.points
    .filter(point => not point.is_withdrawn and matches(point, search))
    .map(point => option_for(debate, point.number))
}

pub fn option_for(debate: Debate, number: Int) -> Option {
  headline = debate.argument.points[number].shown_headline()
  Option { value: "{number}", label: "{title_of(number)}: {headline}" }
}
