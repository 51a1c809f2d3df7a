// The last screen, which shows what ten answers say about the player.
import ./chart { Chart }
import ./game { Answer }
import ./in_view { ScrollIntoView }
import ./intuition
import ./logbook { Logbook }
import ./score { outcomes_of, total_of }

// Its children end its panel. The notebook can show one over another, so that one's ids get a
// prefix.
pub view Report(answers: [Answer], id_prefix: Literal = "", children: view()) {
  live outcomes = outcomes_of(answers)
  live finding = intuition.judge(answers)
  live half = @outcomes.size / 2

  <div class="screen report">
    <ScrollIntoView id="{id_prefix}chart-key"/>
    <Chart answers={answers} finding={@finding} id_prefix={id_prefix}/>
    <section class="panel">
      <hgroup id="{id_prefix}verdict" tabindex="-1" autofocus>
        <p class="eyebrow">"The verdict"</p>
        <h2>{@finding.title()}</h2>
      </hgroup>
      <p>{@finding.advice()}</p>
      <h3>"When a tower takes twice as long…"</h3>
      <dl class="doubling">
        <div class="yours">
          <dt>
            if @finding.is_rough() { "you gave it, very roughly," } else { "you gave it" }
          </dt>
          <dd><strong>"{@finding.rule.doubling().to_fixed(1)}×"</strong>" the cable"</dd>
        </div>
        <div class="best"><dt>"it needs"</dt><dd><strong>"4.0×"</strong>" the cable"</dd></div>
      </dl>
      <p class="hint">
        "Halve the seconds and square them, and you have the meters. "
        "Two seconds need one meter, four need four, and six need nine."
      </p>
      <div class="total">
        <p><strong>"{total_of(@outcomes)}"</strong>" of {100 * @outcomes.size} points"</p>
        <small>
          "{total_of(@outcomes[..@half])} on the first five towers, {total_of(@outcomes[@half..])} on the last five"
        </small>
      </div>
      children()
    </section>
    <Logbook outcomes={@outcomes} label="Your ten towers"/>
  </div>
}
