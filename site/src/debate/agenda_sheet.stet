// The agenda for the meeting, made to be read aloud or printed.
import icons { Icon }
import ../../../share/agenda { Deadlock }
import ../../../share/debate { Debate, ShownState }
import ../../../share/replies
import ../../../share/setbacks
import ../../../share/typed { isolated }
import ./parts { Paragraph, PointLink, PointLinks, PointWords, ReplyNote }
import ./phrases { in_words, names_of }

pub view AgendaSheet(debate: Debate) {
  live agenda = debate.agenda()
  live silent = debate.seats.filter(seat => setbacks.points_by(debate.argument, seat.id).is_empty())
  live cover = debate.seats.filter_map(seat => {
    debate.stand_in_for(seat.id)
      .map(stand_in => "{stand_in.shown_name()} stands in for {seat.shown_name()}")
  })

  <div class="stack reading">
    <header class="row">
      <hgroup>
        <h2>"Agenda: {@agenda.size().with_noun("unresolved dispute", "unresolved disputes")}"</h2>
        <p>{isolated(debate.proposal.terms)}</p>
      </hgroup>
      <button class="end" on.click={Window.print()}>
        <Icon name={icons.printer}/>"Print"
      </button>
    </header>
    if @agenda.size() == 0 {
      <p class="empty">"No objection is standing, and no point is undecided."</p>
    }
    <ol class="agenda">
      for number in @agenda.objections key number {
        <StillStanding debate={debate} number={number}/>
      }
      for deadlock in @agenda.deadlocks key deadlock.circle[0] {
        <DeadlockItem debate={debate} deadlock={deadlock}/>
      }
      for number in @agenda.contested key number {
        <Unsettled debate={debate} number={number} state={:contested}/>
      }
      for number in @agenda.awaiting key number {
        <Unsettled debate={debate} number={number} state={debate.state_without_reply()}/>
      }
    </ol>
    if not @agenda.settled.is_empty() {
      <section class="settled">
        <h2>"Objections settled in writing"</h2>
        <ul class="links">
          for number in @agenda.settled key number {
            <li>
              <PointLink debate={debate} number={number}/>
              <Downfall debate={debate} number={number}/>
              <ReplyNote point={debate.argument.points[number]} state={:settled}/>
            </li>
          }
        </ul>
      </section>
    }
    if not @silent.is_empty() {
      <p class="muted">"Not heard from: {in_words(@silent.map(seat => seat.shown_name()))}."</p>
    }
    if not @cover.is_empty() {
      <ul class="links stand-ins muted" aria-label="Stand-ins">
        for i, line in @cover key i { <li>{line}</li> }
      </ul>
    }
  </div>
}

// The frame of an objection that's a dispute. `children` say how the argument has left it.
view ObjectionItem(debate: Debate, number: Int, heading: Str, children: view()) {
  live point = debate.argument.points[number]

  <li class="card point is-{debate.argument.statuses[number].name}">
    <header>
      <b>{heading}</b>
      <span class="muted">"#{number}, {@point.author.shown_name()}"</span>
    </header>
    <h3>{@point.shown_headline()}</h3>
    <Paragraph text={@point.wording.detail}/>
    children()
  </li>
}

view StillStanding(debate: Debate, number: Int) {
  live rebuttals = debate.argument.attackers[number]

  <ObjectionItem debate={debate} number={number} heading="Standing objection">
    if @rebuttals.is_empty() {
      <p class="reason">"Nobody has answered it."</p>
    } else {
      <h4>"Rebuttals that failed"</h4>
      <ul class="links">
        for rebuttal in @rebuttals key rebuttal {
          <li>
            <PointLink debate={debate} number={rebuttal}/>
            <Downfall debate={debate} number={rebuttal}/>
          </li>
        }
      </ul>
    }
  </ObjectionItem>
}

// A defeated objection whose author hasn't accepted that.
view Unsettled(debate: Debate, number: Int, state: ShownState) {
  live heading: Text = if state is :contested {
    "Contested objection"
  } else {
    "Objection {state.phrase}"
  }

  <ObjectionItem debate={debate} number={number} heading={@heading}>
    <Downfall debate={debate} number={number}/>
    <ReplyNote point={debate.argument.points[number]} state={state}/>
  </ObjectionItem>
}

// The largest agenda has 40,000 of these items. So they aren't links, and a long list of them is
// only laid out once it's scrolled to or printed.
view Downfall(debate: Debate, number: Int) {
  live rebuttals = replies.rebuttals_of(debate.argument, number)

  <div class="downfall">
    <span class="muted">"fell to"</span>
    <ul
      class.long={@rebuttals.size > 20}
      style.contain-intrinsic-height="auto {@rebuttals.size * 3}rem"
    >
      for rebuttal in @rebuttals key rebuttal {
        <li><PointWords point={debate.argument.points[rebuttal]}/></li>
      }
    </ul>
  </div>
}

view DeadlockItem(debate: Debate, deadlock: Deadlock) {
  live authors = Set.of(deadlock.circle.map(number => copy debate.argument.points[number].author))

  <li class="card point is-undecided">
    <header>
      <b>
        if deadlock.has_objection { "Deadlock over an objection" } else { "Side deadlock" }
      </b>
      <span class="muted">{in_words(@authors.map(author => author.shown_name()))}</span>
    </header>
    <h3>"{names_of(deadlock.circle)} are deadlocked"</h3>
    <PointLinks class="circle" debate={debate} numbers={deadlock.circle}/>
    if not deadlock.waiting.is_empty() {
      <h4>"Waiting on the outcome"</h4>
      <PointLinks class="waiting" debate={debate} numbers={deadlock.waiting}/>
    }
  </li>
}
