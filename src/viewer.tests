// Reads an SVG back as a viewer would, for the tests of other modules. It shares no code with
// svg.stet.

// A tag with its attributes, including those that it inherits, and the text just after it.
pub data Element { name: Text, attributes: Map<Text, Text>, text: Text }

pub fn Element.get(self, name: Str) -> Text { @attributes.get(name) else "" }

// A position that's left out is 0.
pub fn Element.number(self, name: Str) -> F64 {
  (@attributes.get(name) else "0").to_float() else panic("{name} isn't a number")
}

fn unescaped(source: Str) -> Text {
  var text = "{source}"
  for (entity, c) in [("&lt;", "<"), ("&gt;", ">"), ("&quot;", "\""), ("&#39;", "'")] {
    text = text.replace(entity, c)
  }

  if text.count("&") != text.count("&amp;") { panic("a bare ampersand in {source}") }
  text.replace("&amp;", "&")
}

pub fn elements_in(image: Str) -> List<Element> {
  var elements = List<Element>(), open = List<Element>()
  for piece in image.split('<').list()[1..] {
    (tag, some(after)) = piece.cut('>') else panic("a tag isn't closed")
    if tag.strip_prefix("/") is some(name) {
      if open.pop()?.name != name or not after.is_blank() { panic("a stray </{name}>") }
      continue
    }

    (name, listed) = tag.cut(' ')
    var attributes = copy open.last()?.attributes else Map()
    for pair in (listed else "").split('"').list().chunks(2) {
      [key, value] = pair else continue
      if key == "transform=" and attributes.has("transform") { panic("transforms are nested") }

      // A whole picture is moved to its corner on a sheet, and is never turned or scaled.
      if key == "transform=" and not value.contains("rotate") {
        if attributes.has("corner") { panic("pictures are nested") }
        attributes["corner"] = value
      } else {
        attributes[key.trim().trim_suffix("=")] = value
      }
    }

    element = Element { name, attributes, text: unescaped(after.trim()) }
    elements.push(element)
    if not tag.ends_with("/") { open.push(element) }
  }

  if not open.is_empty() { panic("an element isn't closed") }
  elements
}

// Leaves out where the element's picture is, and what it inherits but has no use for.
pub fn Element.look(self) -> Element {
  var attributes = copy @attributes
  attributes.retain((key, _) => match key {
    "corner" | "viewBox" => false
    "width" | "height" => @name == "rect"
    "font-family" => @name == "text"
    else => true
  })

  Element { ..self, attributes }
}

fn Element.is_blank(self) -> Bool { @name == "rect" and @get("y") == "-29" }

pub fn texts_in(image: Str) -> List<Text> {
  elements_in(image).filter(element => element.name == "text").map(element => element.text)
}

// Returns the length of each blank.
pub fn blanks_in(image: Str) -> List<Int> {
  elements_in(image)
    .filter(element => element.is_blank())
    .map(blank => blank.get("width").to_int() else panic("a blank has no length"))
}

// Returns all but the texts and blanks, which leaves the size, the strokes and the words' places.
pub fn geometry_of(image: Str) -> List<Element> {
  elements_in(image).filter(element => element.name != "text" and not element.is_blank())
}

// A word's place starts at (x, y) and is turned by `degrees`. The word is centered `middle` along
// it.
pub data Place { x: Int, y: Int, degrees: Int, middle: Int }

pub fn place_of(image: Str, word: Str) -> Place {
  text = elements_in(image).first_where(element => element.text == word) else panic("no {word}")
  numbers = "{text.get("transform")} {text.get("x")}".split_in(ascii_set("( )"))
  [x, y, degrees, middle] = numbers.filter_map(it => it.to_int()) else panic("{word} has no place")
  Place { x, y, degrees, middle }
}
