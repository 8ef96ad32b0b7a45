// The page. Each screen is a view with an address. To add one, write it in a file of its own and
// import that file here.
import calls { CallError }
import icons { Icon }
import site
import ./layout { Layout }
import ./account_screen
import ./home_screen
import ./night_screen
import ./people_screen
import ./player_screen
import ./reset_screens
import ./sign_in { SignInForm }
import ./standings_screen

// The page's settings, which an ordinary app leaves as they are.
const config = site.Config {}

// This takes a screen's place if there's no such address, or if a query that the screen awaits is
// refused.
view ErrorPage(error: CallError) at else in Layout {
  <main class="flow narrow">
    // If a session has just ended, the layout is already offering a sign-in.
    if error.kind is :signed_out and not Server.session_ended {
      <SignInForm/>
    } else if error.code == "newcomer" {
      <Doorstep/>
    } else {
      <h1>{error.message}</h1>
      <a href="/">"Back to the league"</a>
    }
  </main>
}

view Doorstep() {
  <div class="card stack sign-in">
    <Icon name={icons.door_closed} class="emblem"/>
    <h1>"You're at the door"</h1>
    <p>"Ask a host to let you in. The league will open here as soon as they do."</p>
  </div>
}
