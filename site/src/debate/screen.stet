// One debate. Everything on it is drawn from a single query, so its parts always agree.
import browser
import icons { Icon }
import locale
import router
import widgets/tabs
import ../../../share/agenda { Agenda }
import ../../../share/argument { Status }
import ../../../share/debate { Debate }
import ../../../share/point { proposal_number }
import ../../../share/tally { Tally }
import ../../../share/typed { isolated }
import ../../../src/debates
import ../layout { Shell }
import ./agenda_sheet { AgendaSheet }
import ./chair_tools { ChairTools }
import ./composer
import ./diagram { Diagram }
import ./parts { StatusIcon }
import ./point_card { PointCard }
import ./point_list { PointList }
import ./replay { Replay }
import ./replying { ReplyDialogs }
import ./your_points { YourPoints }

table Tab | title: Str {
  diagram | "Diagram"
  yours   | "Your points"
  agenda  | "Agenda"
  points  | "All points"
  history | "History"
}

// `point` is the one that's selected in the diagram. It's in the address, so it can be linked to.
view DebateScreen(
  id: Text,
  edit tab: Tab = :diagram,
  edit point: Int = proposal_number,
) at "/debates/{id}" in Shell {
  live debate = await Server.debates.get(id)
  live setback_count = @debate.setback_count()
  live agenda = @debate.agenda()

  // This goes by the address and not by the debate, so nobody's move scrolls the page. Back and
  // Forward keep their own place.
  task follow_link {
    restart on router.url

    if router.arrival is :loaded | :pushed
        and router.query("point") is not none
        and @tab is :diagram {
      show_card(@point)
    }
  }

  <title>{isolated(@debate.proposal.title)}</title>
  <main class="flow debate">
    <header>
      <hgroup>
        <h1>{isolated(@debate.proposal.title)}</h1>
        <p>"{isolated(@debate.proposal.borrower)} · Meeting on {locale.date(@debate.meeting)}"</p>
      </hgroup>
      <div class="row">
        <ChairTools debate={@debate} on.closed={@tab = :agenda}/>
        if @debate.may_post {
          <button class="primary" on.click={composer.start(@debate, [proposal_number])}>
            <Icon name={icons.plus}/>"Raise an objection"
          </button>
        }
      </div>
    </header>
    <Notice debate={@debate}/>
    <Verdict debate={@debate} agenda={@agenda}/>
    <tabs.Tabs
      id="views"
      aria-label="Views"
      items={Tab.all}
      selected={@tab}
      on.select={@tab = value}
    >
      view label(item) {
        {item.title}
        if item is :yours and @setback_count > 0 {
          <span class="badge danger">"{@setback_count}"</span>
        } else if item is :agenda and @agenda.size() > 0 {
          <span class="badge">"{@agenda.size()}"</span>
        }
      }
    </tabs.Tabs>
    <tabs.Panel id="views">
      match @tab {
        :diagram => <Explorer debate={@debate} selected={@point} on.select={@point = value}/>
        :yours => <YourPoints debate={@debate}/>
        :agenda => <AgendaSheet debate={@debate}/>
        :history => <Replay debate={@debate}/>
        :points => <PointList debate={@debate}/>
      }
    </tabs.Panel>
    <composer.Composer debate={@debate}/>
    <ReplyDialogs debate={@debate}/>
  </main>
}

// How far the page had been scrolled when a point was chosen in the diagram.
data Place { number: Int, top: Int }

// The diagram, with the selected point beside it, or in a narrow window below it.
view Explorer(debate: Debate, selected: Int, on.select: Int) {
  live number = if 0 <= selected < debate.argument.points.size { selected } else { proposal_number }
  live reply_states = debate.argument.points.map(point => debate.reply_state(point.number))
  var place: Place? = none

  fn choose(chosen: Int) {
    @place = Place { number: chosen, top: window.scroll_y.to_int_clamped(0, Int.max_value()) }
    on.select(chosen)
    show_card(chosen)
  }

  fn go_back() {
    Window.scroll("html", 0, if @place is some(it) and it.number == @number { it.top } else { 0 })
    Window.focus("node-{@number}")  // This scrolls further if it has to.
  }

  <div class="explorer">
    <Diagram
      argument={debate.argument}
      reply_states={@reply_states}
      selected={@number}
      on.select={choose(value)}
    />
    <button id="way-back" class="ghost small" on.click={go_back()}>
      <Icon name={icons.arrow_up}/>"Back to the diagram"
    </button>
    <PointCard key={@number} debate={debate} number={@number}/>
  </div>
}

// The way back is hidden while the card is beside the diagram, and then only the last line acts.
fn show_card(number: Int) {
  Window.scroll_to("way-back")
  Window.focus("way-back")
  Window.scroll_into_view("headline-{number}")
}

// Says why the reader can't post, if they can't.
view Notice(debate: Debate) {
  if debate.closing is some(closing) {
    <div class="notice">
      <Icon name={icons.lock}/>
      <div>
        <b>"{closing.by.shown_name()} closed this debate on {locale.date_time(closing.at)}."</b>
        if not closing.remarks.is_blank() { <p class="prose">{closing.remarks}</p> }
      </div>
    </div>
  } else if not debate.may_post {
    <p class="notice">
      <Icon name={icons.eye}/>"You have no seat in this debate, so you can't post in it."
    </p>
  }
}

view Verdict(debate: Debate, agenda: Agenda) {
  live tally = Tally(debate.argument)

  <div class="verdict is-{@tally.proposal.name}">
    <span class="mark"><StatusIcon status={@tally.proposal}/></span>
    <div role="status">
      <h2>{@tally.headline()}</h2>
      <p>{outlook(@tally.proposal, is_closed: debate.closing is not none)}</p>
      <ReplyCounts debate={debate} agenda={agenda}/>
    </div>
    <figure>
      <figcaption>"All points, not just objections"</figcaption>
      <dl>
        for status in [Status.standing, Status.undecided, Status.defeated] key status {
          <div class="is-{status.name}">
            <dt>{status.title}</dt>
            <dd>"{debate.argument.all_that_are(status).size}"</dd>
          </div>
        }
      </dl>
    </figure>
  </div>
}

view ReplyCounts(debate: Debate, agenda: Agenda) {
  live objections = debate.argument.attackers[proposal_number]
  live contested = agenda.contested.size.with_noun("objection", "objections")

  if @objections.any(number => debate.reply_state(number) is not none) {
    <div class="reply-counts">
      "{@contested} contested, and {agenda.awaiting.size} {debate.state_without_reply().phrase}."
    </div>
  }
}

table outlook(proposal: Status, is_closed: Bool = false) -> Str {
  :standing | false => "As things are, the proposal stands."
  :defeated | false => "As things are, the proposal is defeated."
  _         | false => "As things are, the proposal is undecided."
  :standing | true  => "The proposal goes to the meeting standing."
  :defeated | true  => "The proposal goes to the meeting defeated."
  _         | true  => "The proposal goes to the meeting undecided."
}
