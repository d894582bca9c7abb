// The morning paper, which sums up Practice's stars or an evening's tips.
import widgets/dialog
import ./navigation
import ./pictures/diner { Diner, Mood }
import ./practice
import ./rules/evening { Serving }
import ./rules/review { Stars }
import ./rules/scores { most_stars }
import ./rules/tables { Table }
import ./rules/vector { at }
import ./service
import ./table_tabs { StarRow }
import ./words

view Paper(headline: Str, children: view(), on.close) {
  <dialog.Dialog class="sheet-of-paper light" aria-label="The morning paper" on.close={on.close()}>
    <div class="front-page">
      <p class="masthead">"The Morning Ramekin"</p>

      // If the focus began on a button, a short screen would scroll down to it.
      <h2 tabindex="-1" autofocus>{headline}</h2>
      children()
      <button on.click={on.close()}>"Back to the counter"</button>
    </div>
  </dialog.Dialog>
}

view Likeness(table: Table, stars: Stars) {
  <svg viewBox="-90 -150 180 150" aria-hidden="true">
    <Diner table={table} mood={mood_for(stars)} gaze={at(0, 0)}/>
  </svg>
}

table mood_for(stars: Stars) -> Mood {
  0    => :alarmed
  1    => :glum
  2    => :hopeful
  else => :delighted
}

live total = practice.scores.value.total()
live served = Table.all.count(table => practice.scores.value.stars(table) > 0)

fn practice_headline() -> Text {
  if @served == 0 { return "Waiter goes home, diners still waiting" }
  if @served < Table.all.size { return "Desserts seen moving on their own" }
  if @total < most_stars {
    "Everyone fed, though some were shaken"
  } else {
    "Not one wobble: bistro rises to fame"
  }
}

pub view PracticePaper(on.close) {
  <Paper headline={practice_headline()} on.close={on.close()}>
    <p class="standfirst">
      "{@served} of {Table.all.size} tables served, for {@total} of {most_stars} stars."
    </p>
    <div class="portraits">
      for table in Table.all {
        <Portrait
          table={table}
          on.choose={
            navigation.go_to(:practice_table(table))
            on.close()
          }
        />
      }
    </div>
  </Paper>
}

view Portrait(table: Table, on.choose) {
  live stars = practice.scores.value.stars(table)

  <button class="portrait plain" on.click={on.choose()}>
    <Likeness table={table} stars={@stars}/>
    <span>{table.diner}</span>
    <StarRow stars={@stars}/>
  </button>
}

fn service_headline() -> Text {
  if service.evening.total() == 0 { return "Bistro’s tip jar found empty" }
  if service.evening.total() == service.best {
    "Bistro has never had a better night"
  } else {
    "Desserts slide on, but tips slip"
  }
}

pub view ServicePaper(on.close) {
  var problem: Text? = none
  live evening = service.evening

  fn begin() {
    number = @evening.next_number()
    @problem = service.begin_next_evening().map(refusal => words.explain(refusal, number))
  }

  <Paper headline={service_headline()} on.close={on.close()}>
    <p class="standfirst">
      "Evening {@evening.number} brought a total of €{@evening.total()}. The best so far is €{service.best}."
    </p>

    // Below the portraits, this would be out of sight on a phone.
    <button class="primary" on.click={begin()}>"Begin evening {@evening.next_number()}"</button>
    if @problem is some(problem) { <p class="problem" role="alert">{problem}</p> }
    <div class="portraits">
      for serving in @evening.servings_behind() + [service.serving] key serving.table {
        <Tipper serving={serving}/>
      }
    </div>
  </Paper>
}

view Tipper(serving: Serving) {
  live review = serving.review()

  <div class="portrait">
    <Likeness table={serving.table} stars={@review.stars()}/>
    <span>{serving.table.diner}</span>
    <span class="outcome">
      "{@review.height} cm, "
      <span>{serving.pushes.size.with_noun("push", "pushes")}</span>
      if not @review.is_served { ", " <span>"not served"</span> }
    </span>
    <b class="euros">"€{serving.euros()}"</b>
  </div>
}
