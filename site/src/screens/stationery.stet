// The layout that the dispatches and the replies share. A screen can add a class to any part,
// and restyle it from its own sheet.
import ../prose/names { court_name }
import ../rules/protocol { Court }

pub view Headline(eyebrow: Str, title: Str, children: view(), ...header) {
  <header class="headline" ...>
    <p class="eyebrow">{eyebrow}</p>
    <h1 id="heading" tabindex="-1">{title}</h1>
    <p class="lede">children()</p>
  </header>
}

pub view Mailbag(children: view(), ...div) {<div class="mailbag" ...>children()</div>}

pub view Letter(court: Court, children: view(), ...article) {
  <article id="letter-{court.name}" class="paper {court.name}" ...>
    <span class="seal" aria-hidden="true">{court_name(court).first_bytes(1)}</span>
    children()
  </article>
}

pub view Choices(children: view(), ...footer) {<footer class="choices" ...>children()</footer>}
