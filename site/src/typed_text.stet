// How to show what someone typed, such as a question, a title or a name. It has to run the way of
// its first letter, and its accents, which can be stacked without end, have to stay off everything
// else. These views and typed_text.css do both. On a new screen:
// - Show the text with one of these views. To style it from your own sheet, pass a class to one
//   that has `...`.
// - Put `class="holds-typed"` on the card or list around it, so that it can't widen the page.
// - Give a field `dir="auto"`, which only sets its direction. A field clips its own text.
// - If you hide a text's overflow, leave `var(--accent-space)` above it, as `.two-lines` does.
// - Add the screen to the tour in test/drawn_words.py, which measures all of this.
//
// Only the staff's list of accounts doesn't use these, so a name there isn't clipped.

pub view TypedHeading(text: Str, ...h1) {<h1 class="clipped" dir="auto" ...>{text}</h1>}

pub view TypedParagraph(text: Str, ...p) {<p class="clipped" dir="auto" ...>{text}</p>}

// This is for an item of a row. In a sentence, use a quote, a link or a name.
pub view TypedSpan(text: Str, ...span) {<span class="clipped" dir="auto" ...>{text}</span>}

pub view TypedQuote(text: Str) { <q class="clipped boxed" dir="auto">{text}</q> }

pub view TypedLink(text: Str, href: Href) {
  <a class="clipped boxed" dir="auto" href={href}>{text}</a>
}

// The next two are in every row of a list, where a `...` would make 1,200 rows slower to draw.
pub view TypedName(text: Str, class: Literal = "") {
  <bdi class="clipped boxed name {class}" dir="auto">{text}</bdi>
}

pub view TypedRowText(text: Str) { <p class="clipped text" dir="auto">{text}</p> }

// A paragraph of our words, the children, and then theirs. A long text in a box would start on a
// line of its own, so here it's the paragraph that's clipped, and the text runs on after ours.
pub view EndsInTyped(text: Str, children: view(), ...p) {
  <p class="clipped" ...>children()<bdi class="runs-on" dir="auto">{text}</bdi></p>
}

// The same, but the text is quoted, and the paragraph is cut to two lines.
pub view EndsInShortQuote(text: Str, children: view(), ...p) {
  <p class="two-lines" ...>children()<TypedQuote text={text}/></p>
}

// A window's title has no markup, so these two marks give the text its own direction there.
pub fn isolated(text: Str) -> Text { "\u{2068}{text}\u{2069}" }
