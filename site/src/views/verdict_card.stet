// What a solo was found to be when it was handed in.
import ../rules/label { Line, Mark, line_text }
import ../rules/solo { Verdict }

table remark(mark: Mark) -> Str {
  :right      => "Right"
  :wrong      => "Wrong"
  :wrong_side => "Wrong. Seen from the wrong side"
}

pub view VerdictCard(verdict: Verdict) {
  <section class="verdict paper light" class.passed={verdict.is_passed}>
    <div>
      <h2 id="verdict" class="stamp" tabindex="-1">
        if verdict.is_passed { "Passed solo" } else { "Not passed" }
      </h2>
      <p>
        "Passages preserved at hand-in: " <b>"{verdict.preserved} of {verdict.passage_count}"</b>
      </p>
    </div>
    <div>
      <p class="muted">"Your label: side / tracks / speed in ips"</p>
      <ul class="box-label" aria-label="Lines">
        for (line, mark) in verdict.marks key line_text(line) {
          <MarkedLine line={line} words={remark(mark)} class.right={mark == :right}/>
        }
        for line in verdict.missing key line_text(line) {
          <MarkedLine line={line} words="Missing" class="missing"/>
        }
      </ul>
    </div>
  </section>
}

view MarkedLine(line: Line, words: Str, ...li) {
  <li ...><b>{line_text(line)}</b>" "<span class="remark">{words}</span></li>
}
