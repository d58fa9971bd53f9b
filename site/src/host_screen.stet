// The host's desk. For anyone else the query is refused, and they get the error page.
import icons { Icon }
import ../../share/talk_code
import ../../src/board
import ../../src/hosting
import ./host_lists { HostLists }
import ./host_stage { Lectern }
import ./layout { Shell }
import ./question_views { TalkHeading }
import ./reach_card { ReachCard }
import ./talk_controls { InviteCard, PhaseButtons, TalkMenu }
import ./typed_text { isolated }

view HostScreen(code: Text) at "/host/{code}" in Shell {
  live board = await Server.board.show(talk_code.normalized(code))
  live desk = await Server.hosting.desk(talk_code.normalized(code))

  <title>"Hosting {isolated(@board.talk.details.title)}"</title>
  <main class="flow">
    <header>
      <TalkHeading talk={@board.talk}/>
      <a class="button" href="/screen/{@board.talk.code}" target="_blank">
        <Icon name={icons.presentation}/>"Open the public screen"
      </a>
      <TalkMenu board={@board} set_aside={@desk.set_aside}/>
    </header>
    <div class="desk">
      <Lectern board={@board}/>
      <aside class="stack">
        <ReachCard reach={@desk.reach}/>
        <InviteCard code={@board.talk.code}/>
        <PhaseButtons talk={@board.talk}/>
      </aside>
      <HostLists board={@board} set_aside={@desk.set_aside}/>
    </div>
  </main>
}
