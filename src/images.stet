// The laptop images, each with the version of Python that it carries.
import ./setups { Setup }
import ./sheets { Mistake }
import ./versions { Version }

// It has a setup if it has a row in the --installed file.
pub data Image { name: Text, python: Version, setup: Setup? = none }

spec fn is_oldest_first(images: [Image]) -> Bool {
  every later in 0..images.size {
    every earlier in 0..later { not images[later].python.is_before(images[earlier].python) }
  }
}

// Reads a CSV with the columns image and python, and returns the oldest first.
pub fn parse(text: Str) -> List<Image> {
  claim if succeeds { is_oldest_first(result) }

  var images = List<Image>(), names = Set<Text>()
  for row in sheets.rows(text, ["image", "python"]) {
    name = row.cells[0]
    if name.is_empty() { fail row.mistake("the image has no name") }
    if names.has(name) { fail row.mistake("the image {name} is listed twice") }
    names.add(name)
    images.push(Image { name, python: row.version(1) })
  }

  if images.is_empty() { fail Mistake { line: 1, message: "no images are listed" } }
  oldest_first(images)
}

pub fn oldest_first(images: [Image]) -> List<Image> {
  claim is_permutation(result, images)
  claim is_oldest_first(result)

  images.sorted_by(image => image.python.rank())
}
