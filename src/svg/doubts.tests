// Conditions and functions, which leave it in doubt whether a shape shows.
import ../drawing { Drawing }
import ../venues { box }
import ./cuts { hall }
import ./document { read }
import ./elements { Problem }
import ./sources { Spelling, Styling, on_page, spelled, with_attributes }

table Content | source: Str                                    | is_traced: Bool {
  line        | "<line x2='3' ?/>"                             | true
  dot         | "<line stroke-linecap='round' ?/>"             | true
  linked      | "<a ?><circle r='9'/></a>"                     | true
  unhidden    | "<g visibility='hidden' ?><line x2='3' visibility='visible'/></g>" | true
  hidden      | "<line x2='3' visibility='hidden' ?/>"         | false
  off         | "<g display='none' ?><line x2='3'/></g>"       | false
  off_page    | "<line x1='40000' x2='50000' ?/>"              | false
  unstroked   | "<line x2='3' stroke='none' ?/>"               | false
  defined     | "<defs><line x2='3' ?/></defs>"                | false
  text        | "<text ?>GO</text>"                            | false
  switch      | "<switch ?><g ?><line x2='3' ?/></g></switch>" | false
}

type Contents = List<(Content, Bool)> where it.size <= 3

// Each ? is a place for the condition, and each Bool says whether it's put there.
test "a condition is refused just if something under it would be traced" (contents: Contents) {
  name = each("systemLanguage", "requiredExtensions")
  condition = "{name}='{each("fr", "")}'"
  (on_root, on_group) = each(("", ""), (condition, ""), ("", condition))
  page = "<svg viewBox='-32767 -32767 65534 65534' stroke='red'"
  plain = contents.map(((content, _)) => content.source.replace(" ?", ""))
  marked = contents.map(((content, has_own)) => {
    content.source.replace(" ?", if has_own { " {condition}" } else { "" })
  })

  source = "{page} {on_root}><g {on_group}>\n{marked.join("\n")}</g></svg>"
  is_outside = on_root != "" or on_group != ""
  if contents.any(((content, has_own)) => content.is_traced and (has_own or is_outside)) {
    expect read(source) fails Problem { message, .. } and message.contains(name)
  } else {
    expect read(source) == read("{page}><g>\n{plain.join("\n")}</g></svg>")
  }
}

test "a condition is refused even if a zone removes the stroke" {
  expect on_page("<g systemLanguage='fr'><line x2='3'/></g>", hall()) fails Problem { .. }
  expect read(
    "<svg viewBox='-9 -9 18 18' systemLanguage='fr'><path stroke='red' d='M0 0v-1'/></svg>",
    hall(),
  ) fails Problem { .. }
}

table Property | css: Str       | on: Str   | off: Str {
  display      | "display"      | "inline"  | "none"
  visibility   | "visibility"   | "visible" | "hidden"
  width        | "stroke-width" | "2px"     | "0"
}

type Value = on | off | inherit | function
data Rule { property: Property, value: Value, spelling: Spelling }
type Rules = List<Rule> where it.size <= 3

// `function` gives what to write in a function's place.
fn written(rules: [Rule], function: fn(Property) -> Text) -> Text {
  spelled(rules.map(rule => {
    value: Text = match rule.value {
      :on => rule.property.on
      :off => rule.property.off
      :inherit => "inherit"
      :function => function(rule.property)
    }

    Styling { property: rule.property.css, value, spelling: rule.spelling }
  }))
}

// The rules are the page's, a group's, and those of what's in the group.
fn styled(content: Content, rules: [Rules; 3], function: fn(Property) -> Text) -> Drawing {
  (page, group) = (written(rules[0], function), written(rules[1], function))
  own = written(rules[2], function)
  inside = content.source.replace("?", "{own}\n")  // A name mustn't depend on their length.
  read("<svg viewBox='0 0 99 99' stroke='red' {page}><g {group}>\n{inside}</g></svg>")
}

test "a function is refused just if its value could change what's traced" (rules: [Rules; 3]) {
  content = each(Content.line, :dot, :linked, :off_page, :unstroked, :defined, :text)
  function = each("var(--a)", "CALC(2px - 2px)", "env(a, none)")
  shown = styled(content, rules, property => property.on)
  if shown.strokes == styled(content, rules, property => property.off).strokes {
    expect styled(content, rules, _ => function) == shown
  } else {
    expect styled(content, rules, _ => function) fails Problem { message, .. }
      and message.contains(function.lower_ascii())
  }
}

test "a function isn't overridden by a value that CSS passes over" {
  (name, junk) = (each(Property.all).css, each("null", "", "-1", "revert-layer"))
  attributes = each(
    "{name}='var(--a)' style='{name}:{junk}'",
    "style='{name}:var(--a);{name}:{junk}'",
    "style='{name}:{junk}!important;{name}:var(--a)'",
  )
  expect with_attributes(attributes, each("svg", "g", "line")) fails Problem { .. }
}

test "a function is refused on its own line, even if a zone removes the stroke" {
  source = "\n<g {each(Property.all).css}='var(--a)'>\n<line x2='3'/></g>"
  expect on_page(source, [box((-9, -9), (9, 9))]) fails Problem { line: 2, .. }
}
