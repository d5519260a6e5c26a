// The first screen, which depends on whether this person has a family yet.
import ../../src/families
import ./layout { Shell }
import ./newcomer { Newcomer, Waiting }

view Home() at "/" in Shell {
  live me = await Server.families.me()

  match @me.belonging {
    :no_family => <Newcomer name={@me.name}/>
    :waiting(family_name) => <Waiting family_name={family_name}/>
    :member(family_name) => <h1>{family_name}</h1>
  }
}
