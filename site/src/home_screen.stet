// The first screen lists the rounds that someone plays in.
import ../../src/rounds
import ./layout { Layout }

view HomeScreen() at "/" in Layout {
  live titles = await Server.rounds.mine()

  <header>
    <h1>"Your rounds"</h1>
    <button on.click={Server.sign_out("/")}>"Sign out"</button>
  </header>
  for i, title in @titles key i { <p>{title}</p> }
}
