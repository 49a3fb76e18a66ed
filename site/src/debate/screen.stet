// One debate. Everything on it is drawn from a single query, so its parts always agree.
import icons { Icon }
import locale
import router
import widgets/tabs
import ../../../share/debate { Debate }
import ../../../share/point { proposal_number }
import ../../../share/typed { isolated }
import ../../../src/debates
import ../layout { Shell }
import ./agenda_sheet { AgendaSheet }
import ./chair_tools { ChairTools }
import ./composer
import ./explorer { Explorer, show_card }
import ./parts { Paragraph }
import ./point_list { PointList }
import ./replay { Replay }
import ./replying { ReplyDialogs }
import ./verdict { Verdict }
import ./your_points { YourPoints }

table Tab | title: Str {
  diagram | "Diagram"
  yours   | "Your points"
  agenda  | "Agenda"
  points  | "All points"
  history | "History"
}

// `point` is the one that's selected in the diagram. It's in the address, so it can be linked to.
view DebateScreen(
  id: Text,
  edit tab: Tab = :diagram,
  edit point: Int = proposal_number,
) at "/debates/{id}" in Shell {
  live debate = await Server.debates.get(id)
  live setback_count = @debate.setback_count()
  live agenda = @debate.agenda()

  // This goes by the address and not by the debate, so nobody's move scrolls the page. Back and
  // Forward keep their own place.
  task follow_link {
    restart on router.url

    if router.arrival is :loaded | :pushed
        and router.query("point") is not none
        and @tab is :diagram {
      show_card(@point)
    }
  }

  <title>{isolated(@debate.proposal.title)}</title>
  <main class="flow debate">
    <header>
      <hgroup>
        <h1>{isolated(@debate.proposal.title)}</h1>
        <p>"{isolated(@debate.proposal.borrower)} · Meeting on {locale.date(@debate.meeting)}"</p>
      </hgroup>
      <div class="row">
        <ChairTools debate={@debate} on.closed={@tab = :agenda}/>
        if @debate.may_post {
          <button class="primary" on.click={composer.start(@debate, [proposal_number])}>
            <Icon name={icons.plus}/>"Raise an objection"
          </button>
        }
      </div>
    </header>
    <Notice debate={@debate}/>
    <Verdict debate={@debate} agenda={@agenda}/>
    <tabs.Tabs
      id="views"
      aria-label="Views"
      items={Tab.all}
      selected={@tab}
      on.select={@tab = value}
    >
      view label(item) {
        {item.title}
        if item is :yours and @setback_count > 0 {
          <span class="badge danger">"{@setback_count}"</span>
        } else if item is :agenda and @agenda.size() > 0 {
          <span class="badge">"{@agenda.size()}"</span>
        }
      }
    </tabs.Tabs>
    <tabs.Panel id="views">
      match @tab {
        :diagram => <Explorer debate={@debate} selected={@point} on.select={@point = value}/>
        :yours => <YourPoints debate={@debate}/>
        :agenda => <AgendaSheet debate={@debate}/>
        :history => <Replay debate={@debate}/>
        :points => <PointList debate={@debate}/>
      }
    </tabs.Panel>
    <composer.Composer debate={@debate}/>
    <ReplyDialogs debate={@debate}/>
  </main>
}

// Says why the reader can't post, if they can't.
view Notice(debate: Debate) {
  if debate.closing is some(closing) {
    <div class="notice">
      <Icon name={icons.lock}/>
      <div>
        <b>"{closing.by.shown_name()} closed this debate on {locale.date_time(closing.at)}."</b>
        <Paragraph text={closing.remarks}/>
      </div>
    </div>
  } else if not debate.may_post {
    <p class="notice">
      <Icon name={icons.eye}/>"You have no seat in this debate, so you can't post in it."
    </p>
  }
}
