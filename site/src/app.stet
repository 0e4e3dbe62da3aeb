// The page. Each screen is a view with an address, in one of the files that's imported here.
import calls { CallError }
import site
import ./layout { Doorway }
import ./account_screen
import ./catalog_screen
import ./chronologies_screen
import ./chronology_screen
import ./compare_screen
import ./convert_screen
import ./import_screen
import ./object_forms
import ./object_screen
import ./people_screen
import ./reset_screens
import ./rulers_screen
import ./sign_in { SignInForm }

const config = site.Config {}

// This stands in for a screen if there's no such address, or if a query that the screen awaits is
// refused.
view ErrorPage(error: CallError) at else in Doorway {
  // If a session has just ended, the layout is already offering a sign-in.
  if error.kind is :signed_out and not Server.session_ended {
    <SignInForm/>
  } else {
    <h1>{error.message}</h1>
    <a href="/">"Go to the catalog"</a>
  }
}
