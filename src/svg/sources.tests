// Writes the SVG that this folder's tests read.
import ../drawing { Drawing }
import ../zones { Zone }
import ./document { read }

pub type Spelling = attribute | declaration | important

// One property of an element, and how it's written.
pub data Styling { property: Text, value: Text, spelling: Spelling }

pub table Warp | transform: Str                      | has_area: Bool {
  unmoved      | ""                                  | true
  turned       | "rotate(40)"                        | true
  mirrored     | "scale(-1 2)"                       | true
  shrunk       | "scale(1e-4)"                       | true
  pinched      | "scale(0)"                          | false
  squashed     | "rotate(30) scale(1 0) rotate(-20)" | false
  folded       | "matrix(1 2 2 4 5 6)"               | false
}

// Returns an element's attributes. It can't have the same one twice, so it gets the last.
pub fn spelled(stylings: [Styling]) -> Text {
  var attributes = Map<Text, Text>(), declarations = List<Text>()
  for Styling { property, value, spelling } in stylings {
    match spelling {
      :attribute => attributes[property] = value
      :declaration => declarations.push("{property}: {value}")
      :important => declarations.push("{property}:{value} !important")
    }
  }

  attributes["style"] = declarations.join(";")
  attributes.map((name, value) => "{name}='{value}'").join(" ")
}

// One unit of this page is one of the field's.
pub fn on_page(body: Str, venue: [Zone] = []) -> Drawing {
  read("<svg viewBox='-32767 -32767 65534 65534' stroke='red'>{body}</svg>", venue)
}

// A page, a group, a line and some text, with these attributes on the one that has this tag.
pub fn with_attributes(attributes: Str, tag: Str) -> Drawing {
  source = "<svg viewBox='0 0 9 9' stroke='red'>\n<g>\n<line x2='3'/>\n<text>GO</text></g></svg>"
  read(source.replace("<{tag}", "<{tag} {attributes}"))
}
