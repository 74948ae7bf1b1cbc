// The format in three steps, for those who haven't played it.
import icons { Icon }

pub view HowItWorks() {
  <div class="spotlight dark">
    <hgroup>
      <p class="eyebrow">"A knockout with no luck of the draw"</p>
      <h2>"Choose your opponent. " <span>"Live with it."</span></h2>
    </hgroup>
    <ol class="tiles">
      <Step icon={icons.list_ordered} title="Everyone is ranked">
        "The organizer puts the entrants in order, and any byes go to the top."
      </Step>
      <Step icon={icons.crosshair} title="The top half choose">
        "Each round, they take turns picking an opponent from the bottom half."
      </Step>
      <Step icon={icons.crown} title="Winners keep the better rank">
        "Beat the player who picked you, and their rank is yours."
      </Step>
    </ol>
  </div>
}

view Step(icon: icons.Drawing, title: Str, children: view()) {
  <li>
    <Icon name={icon} class="symbol"/>
    <div><b>{title}</b><p class="muted">children()</p></div>
  </li>
}
