// The page. Each screen is a view with an address. To add one, write it in a file of its own and
// import that file here.
import calls { CallError }
import icons { Icon }
import site
import ./layout { Layout, Porch }
import ./account_screen
import ./history_screen
import ./people_screen
import ./reset_screens
import ./run_form_screens
import ./run_screen
import ./runs_screen
import ./sign_in { SignInForm }

// A screen that was drawn ahead of time would have American dates, and not Australian ones.
const config = site.Config { render: :in_browser }

// This takes a screen's place if there's no such address, or if a query that the screen awaits is
// refused.
view ErrorPage(error: CallError) at else in Layout {
  // If a session has just ended, the layout is already offering a sign-in.
  if error.kind is :signed_out and not Server.session_ended {
    <Porch><SignInForm/></Porch>
  } else {
    <div class="empty">
      <Icon name={icons.construction}/>
      <h1>{error.message}</h1>
      <a class="button" href="/">"Go to the runs"</a>
    </div>
  }
}
