// The title, and the three habits, each with a bee to watch doing it.
import icons { Icon }
import ../tools { Caste }
import ./session

pub view Habits() {
  <h1>"Order in the Comb"</h1>
  <p>"Bees who each see a few cells sort thousands of them. Watch how:"</p>
  for caste in Caste.all {
    <button
      class="plain habit"
      aria-label="Follow {caste.label}"
      aria-describedby="habit-{caste.name}"
      on.click={session.follow(caste)}
    >
      <Icon name={icons.eye}/>
      <span id="habit-{caste.name}"><b>{caste.title}</b>" {caste.habit}"</span>
    </button>
  }
}
