// The host's desk. For anyone else the query is refused, and they get the error page.
import icons { Icon }
import ../../share/talk_code
import ../../src/board
import ../../src/hosting
import ./host_lists { HostLists }
import ./host_stage { Lectern }
import ./layout { Shell }
import ./question_views { TalkHeading }
import ./reach_card { ReachCard }
import ./talk_controls { InviteCard, PhaseButtons, TalkMenu }

view HostScreen(code: Text) at "/host/{code}" in Shell {
  live board = await Server.board.show(talk_code.normalized(code))
  live desk = await Server.hosting.desk(talk_code.normalized(code))

  // A window's title has no markup. These two marks give the talk's title its own direction.
  <title>"Hosting \u{2068}{@board.talk.details.title}\u{2069}"</title>
  <main class="flow">
    <header>
      <TalkHeading talk={@board.talk}/>
      <a class="button" href="/screen/{@board.talk.code}" target="_blank">
        <Icon name={icons.presentation}/>"Open the public screen"
      </a>
      <TalkMenu board={@board} set_aside={@desk.set_aside}/>
    </header>
    <div class="desk">
      <Lectern board={@board}/>
      <aside class="stack">
        <ReachCard reach={@desk.reach}/>
        <InviteCard code={@board.talk.code}/>
        <PhaseButtons talk={@board.talk}/>
      </aside>
      <HostLists board={@board} set_aside={@desk.set_aside}/>
    </div>
  </main>
}
