fn resolved(reference: Str) -> Address? { Address.of_file("css/site/a.css").resolve(reference) }
fn name_for(reference: Str) -> Text? { resolved(reference)?.file_name() }

test "a relative URL starts from the file's folder" {
  expect name_for("b.png") == "css/site/b.png"
  expect name_for("./img/../b.png") == "css/site/b.png"
  expect name_for("../%2e%2E/b.png") == "b.png"
  expect name_for("../../../../assets/b.png") == "b.png"
  expect name_for("img/a:b.png") == "css/site/img/a:b.png"
}

test "a URL is cleaned up as a browser does" {
  expect name_for(
    each(
      "/assets/img/b.png?v=/1#x",
      "/assets/img/b.png#x?y",
      " \n/assets/im\tg/b.png ",
      `\assets\img\b.png`,
      "/assets/%69mg/b.png",
    )
  ) == "img/b.png"
  expect name_for("/assets/café 2x.png") == "café 2x.png"
  expect name_for("/assets/100%.png") == "100%.png"
  expect Address.of_file("50%25/a.css").resolve("b.png")?.file_name() == "50%25/b.png"
}

test "an absolute URL keeps its host" {
  expect resolved(
    each(
      "https://cdn.example/assets/b.png",
      "HTTP://ann@CDN.example:8080/x/../assets/b.png",
      "//cdn.example/assets/b.png",
    )
  ) == Address { host: "cdn.example", path: "/assets/b.png" }
}

test "some URLs name no file of the store" {
  expect name_for(each("", "#top", "?v=1", "data:image/png;base64,AA", "mailto:a@b.png")) is none
  expect name_for(each("/cart", "../../../b.png", "/assets/", "img/", "..", "//cdn.example"))
    is none
}

test "a URL's query begins at its first ? or #" {
  query = each("", "?", "?a#b", "#a?b")
  reference = "b.png{query}"
  expect without_query(reference) == "b.png" and query_of(reference) == query
  expect has_query(reference) == (query != "")
}

test "any text can be resolved as a URL" (reference: Text) {
  if resolved(reference) is some(address) { expect address.path.starts_with("/") }
}
