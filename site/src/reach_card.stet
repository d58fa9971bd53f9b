// How many people are still waiting for a first answer.
import icons { Icon }
import ../../src/ranking { Reach }

// A larger room gets a bar, in place of a dot for each person.
const most_dots = 150

pub view ReachCard(reach: Reach) {
  live people = reach.unserved + reach.served_once + reach.served_more

  <article class="card stack reach">
    <h2 class="eyebrow"><Icon name={icons.users}/>"Still unserved"</h2>
    if @people == 0 {
      <p class="muted">"Nobody has backed a question yet."</p>
    } else {
      <p class="count">
        <strong>{reach.unserved}</strong>" of {@people.with_noun("person", "people")}"
      </p>
      <div class={if @people <= most_dots { "dots" } else { "crowd" }} aria-hidden="true">
        for group in Group.all {
          if @people <= most_dots {
            for _ in 0..group.size_in(reach) { <i class={group.name}></i> }
          } else {
            <i class={group.name} style.flex-grow="{group.size_in(reach)}"></i>
          }
        }
      </div>
      <ul>
        for group in Group.all {
          <li><i class={group.name}></i>"{group.label} "<b>{group.size_in(reach)}</b></li>
        }
      </ul>
      if reach.nothing_waiting > 0 {
        <small class="muted">
          "{reach.nothing_waiting} of the unserved had all their picks set aside."
        </small>
      }
    }
  </article>
}

table Group | label: Str {
  unserved  | "No pick answered yet"
  once      | "One answered"
  more      | "Two or more"
}

fn Group.size_in(self, reach: Reach) -> Int {
  match self {
    :unserved => reach.unserved
    :once => reach.served_once
    :more => reach.served_more
  }
}
