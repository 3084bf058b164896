// Starts a draft from a recipe that the writer already has.
import router
import ../../src/drafting
import ./layout { Field, Shell }

view NewTrialScreen() at "/new" in Shell {
  <title>"New trial"</title>
  <header>
    <hgroup>
      <h1>"New trial"</h1>
      <p>"Paste the recipe as you usually make it. You'll add the changes next."</p>
    </hgroup>
    <button
      on.click={
        id = await Server.drafting.start_from_example()
        router.push("/trials/{id}")
      }
    >
      "Try the cookie example"
    </button>
  </header>
  <form
    class="card"
    on.submit={
      id = await Server.drafting.start(form)
      router.push("/trials/{id}/edit")
    }
  >
    <Field label="Title" name="title" dir="auto" required autocomplete="off"/>
    <div class="columns">
      <div>
        <label>
          "Ingredients"
          <textarea
            name="ingredients"
            class="tall"
            dir="auto"
            placeholder="One on each line"
          ></textarea>
        </label>
      </div>
      <div class="wide">
        <label>
          "Steps"
          <textarea name="steps" class="tall" dir="auto" placeholder="One on each line"></textarea>
        </label>
      </div>
    </div>
    <footer><button class="primary">"Start the draft"</button></footer>
  </form>
}
