// An open trial, for a cook who ruled out something that's now in its usual recipe.

pub view BarredView(adopted: List<Text>) {
  <section class="card stack">
    <h2>"You can't cook in this round"</h2>
    <p>"Every recipe now has what you ruled out in an earlier round:"</p>
    <ul id="adopted">
      for i, name in adopted key i { <li><strong dir="auto">{name}</strong></li> }
    </ul>
    <p class="muted">
      "Nobody else is shown this. You can read the results once the trial closes."
    </p>
  </section>
}
