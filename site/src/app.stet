// The page. Each screen is a view with an address, in one of the files that's imported here.
import calls { CallError }
import site
import widgets/dialog
import ../../src/answers
import ../../src/doubts
import ../../src/feats
import ../../src/games
import ../../src/household
import ../../src/people
import ./layout { Layout }
import ./account_screen
import ./days_screen
import ./family_screen
import ./history_screens
import ./home_screen
import ./people_screen
import ./reset_screens
import ./welcome { Welcome }

// Anything may slide under a finger between two taps. So no tap acts on a person or a feat by
// itself: it asks first. Raising a doubt has a dialog of its own.
claim before Server.household.let_in(_) { dialog.confirm returned true }
claim before Server.household.turn_away(_) { dialog.confirm returned true }
claim before Server.household.set_role(_, _) { dialog.confirm returned true }
claim before Server.household.remove(_) { dialog.confirm returned true }
claim before Server.games.deal_in(_, _) { dialog.confirm returned true }
claim before Server.feats.pass(_) { dialog.confirm returned true }
claim before Server.feats.save_turn(_) { dialog.confirm returned true }
claim before Server.feats.call_off(_) { dialog.confirm returned true }
claim before Server.answers.report(_, _, _) { dialog.confirm returned true }
claim before Server.doubts.take_back(_) { dialog.confirm returned true }
claim before Server.doubts.settle(_, _) { dialog.confirm returned true }
claim before Server.doubts.own_up(_) { dialog.confirm returned true }
claim before Server.people.set_role(_, _) { dialog.confirm returned true }
claim before Server.people.set_disabled(_, _) { dialog.confirm returned true }
claim before Server.people.withdraw(_) { dialog.confirm returned true }

const config = site.Config {}

// This takes a screen's place if there's no such address, or if a query that the screen awaits is
// refused.
view ErrorPage(error: CallError) at else in Layout {
  // If a session has just ended, the layout is already offering a sign-in.
  if error.kind is :signed_out and not Server.session_ended {
    <Welcome/>
  } else {
    <main class="flow narrow">
      <h1>{error.message}</h1>
      <a href="/">"Go to the first page"</a>
    </main>
  }
}
