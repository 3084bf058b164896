// The app in three steps, for someone who hasn't used it yet.
import icons { Icon }

pub view HowItWorks() {
  <ol class="how-it-works">
    <Step icon={icons.notebook_pen} title="Wonder about a change">
      "Does browning the butter matter? A writer enters the usual wording, and the changed one."
    </Step>
    <Step icon={icons.cooking_pot} title="Bake two coded batches">
      "Each volunteer is dealt two recipes that differ in one change, and rates them in private."
    </Step>
    <Step icon={icons.scale} title="See what really helped">
      "At closing, everyone sees each change's average effect, and the most promising recipe."
    </Step>
  </ol>
}

view Step(icon: icons.Drawing, title: Str, children: view()) {
  <li>
    <span class="medallion"><Icon name={icon}/></span>
    <div><strong>{title}</strong><p class="muted">children()</p></div>
  </li>
}
