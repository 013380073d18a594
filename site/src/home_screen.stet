// The first screen, which depends on who is signed in.
import ../../src/account
import ./layout { Shell }

view HomeScreen() at "/" in Shell {
  live me = await Server.account.me()

  if @me.is_caterer or @me.is_listed {
    <h1>"Welcome, {@me.name}"</h1>
  } else {
    <h1>"You've asked to join"</h1>
    <p class="empty">"Your places will show here once the caterer has put you on the list."</p>
  }
}
