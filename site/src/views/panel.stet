// The panel that an underlined result opens into.
import icons { Icon }
import ../desk
import ../drawing/number_lines { ComparisonLine }
import ../drawing/scales
import ../drawing/tail_figure { TailFigure }
import ../identities { Result }
import ../rules/verdict { Test }
import ../wording/phrases
import ../wording/queries
import ../wording/working { Step }
import ./average_working { AverageWorking }
import ./badge { Badge }
import ./method_question { MethodQuestion }

pub view Working(result: Result) {
  live status = desk.status_of(result)

  <section id="working" class="working is-{@status.name}" aria-label="Working" tabindex="-1">
    <header class="row">
      <Badge status={@status}/>
      <span class="muted end">"{result.number} of {desk.results.size}"</span>
      <button class="ghost icon" aria-label="Previous result" on.click={desk.step(-1)}>
        <Icon name={icons.chevron_left}/>
      </button>
      <button class="ghost icon" aria-label="Next result" on.click={desk.step(1)}>
        <Icon name={icons.chevron_right}/>
      </button>
      <button class="ghost icon" aria-label="Close the working" on.click={desk.close()}>
        <Icon name={icons.x}/>
      </button>
    </header>
    <Details key={result.identity} result={result}/>
  </section>
}

view Details(result: Result) {
  <h2>{phrases.quote(result, desk.passage)}</h2>
  match result.subject {
    :test(reported) => <TestWorking
      result={result}
      reported={desk.notes.answered(result, reported)}
    />
    :average(average) => <AverageWorking result={result} average={average}/>
    :unreadable(obstacle) => <Conclusion text={working.obstacle_reason(obstacle)}/>
  }
  if queries.about(result, desk.notes, desk.passage) is some(query) {
    <div class="query">
      <label>
        <input
          type="checkbox"
          checked={queries.is_wanted(result, desk.notes)}
          on.change={desk.set_queried(result, checked)}
        />
        "Ask the authors"
      </label>
      <p>{query}</p>
    </div>
  }
}

view TestWorking(result: Result, reported: Test) {
  <Conclusion text={working.test_conclusion(reported)}/>
  if result.asks_method() { <MethodQuestion result={result} reported={reported}/> }
  <TailFigure reported={reported}/>
  <Steps steps={working.test_steps(reported)}/>
  if scales.comparison(reported) is some(comparison) { <ComparisonLine comparison={comparison}/> }
  for remark in working.test_remarks(reported) {
    <p class="remark"><Icon name={icons.info}/>{remark}</p>
  }
}

pub view Conclusion(text: Str) {
  <p class="conclusion" role="status">{text}</p>
}

pub view Steps(steps: [Step]) {
  <dl class="steps">
    for at, step in steps key at {
      <div><dt>{step.words}</dt><dd>{step.value}</dd></div>
    }
  </dl>
}
