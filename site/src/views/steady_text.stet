// Words that always take up the room of the longest that they can be, so that no control moves when
// they change. Even one above them would, if a page that's scrolled to the bottom got shorter.
pub view SteadyText(words: Str, longest: Str) {
  <span class="steady" data-longest={longest}><span>{words}</span></span>
}
