// An editor's check, with the cook's reply. Both of them read it.
import icons { Icon }
import widgets/relative_time { RelativeTime }
import ../../share/checking { Verdict }
import ../../share/ticks { Ticks }
import ../../src/checks { ShownCheck }
import ../../src/ingredients { ListedIngredient }
import ./catalog
import ./words_warning { Audience, WordsWarning }

// `children` follow the editor's note.
pub view CheckCard(shown: ShownCheck, audience: Audience, children: view()) {
  <article class="card stack check" class.is-open={shown.is_open}>
    <div class="row">
      <div class="two-lines">
        <h2>"A check from {shown.editor}"</h2>
        <small>"Sent " <RelativeTime at={shown.sent_at} is_past={true}/></small>
      </div>
      if shown.is_open {
        <span class="status warning end">"Waiting for a reply"</span>
      } else if shown.reply is none {
        <span class="status muted end">"Closed, and needs no reply"</span>
      } else {
        <span class="status success end">"Replied"</span>
      }
    </div>
    if not shown.inquiry.note.is_blank() { <p class="typed">{shown.inquiry.note}</p> }
    <WordsWarning audience={audience} message={shown.inquiry.note} within="check"/>
    children()
  </article>
}

// What a check asked, and whatever the cook said to it. `lists` are the cook's, as they are now.
pub view Exchange(shown: ShownCheck, all: List<ListedIngredient>, lists: Ticks) {
  if not shown.inquiry.ingredients.is_empty() or shown.inquiry.job is not none {
    <ul class="list exchange">
      for id in shown.inquiry.ingredients {
        verdict = shown.reply?.ingredients.first_where(it => it.ingredient == id)?.verdict
        is_avoided = catalog.is_avoided(all, lists, id)
        <li>
          if verdict is none and (is_avoided or shown.reply is not none) {
            <NotAsked name={catalog.name_of(all, id)}/>
          } else {
            <span>"Do you have {catalog.name_of(all, id)}?"</span>
            if is_avoided { <span class="badge danger">"Now avoided"</span> }
            <Said verdict={verdict}/>
          }
        </li>
      }
      if shown.inquiry.job is some(job) {
        <li><span>"Is it there for {job.purpose}?"</span><Said verdict={shown.reply?.job}/></li>
      }
    </ul>
  }
  if shown.reply?.words is some(words) and not words.is_blank() {
    <div class="two-lines"><h3 class="eyebrow">"The reply"</h3><p class="typed">{words}</p></div>
  }
}

pub view NotAsked(name: Str) {
  <span>{name}</span>
  <span class="badge danger"><Icon name={icons.ban}/>"Avoided, so not asked"</span>
}

view Said(verdict: Verdict?) {
  if verdict is some(said) {
    <span class="badge" class.success={said is :yes}>{said.label}</span>
  }
}
