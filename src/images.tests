test "3.10 comes after 3.9, and a tie keeps the file's order" {
  images = parse("Python, Image,room\n3.10,new,1\n3.9.18,b,2\n3.9.18, a ,3\n2.7,old,4\n3.9.2,c,5\n")
  expect images.map(image => "{image.name} {image.python}")
    == ["old 2.7", "c 3.9.2", "b 3.9.18", "a 3.9.18", "new 3.10"]
}

test "a mistake is reported with its line" {
  (text, line, message) = each(
    ("", 1, "there's no column named image"),
    ("image,version\na,3.9", 1, "there's no column named python"),
    ("image,python\n", 1, "no images are listed"),
    ("image,python\na,3.9\na,3.10", 3, "the image a is listed twice"),
    ("image,python\n,3.9", 2, "the image has no name"),
    ("image,python\na,3", 2, "\"3\" isn't a version such as 3.10 or 3.10.4"),
    ("image,python\n\"a,3.9", 2, "a quote isn't closed"),
  )
  _ = parse(text) catch mistake {
    expect mistake == Mistake { line, message }
    return
  }

  expect false
}
