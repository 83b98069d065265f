test "switching shows each drawing in just its own frames" {
  expect switching([1, 1, 2, 1], n => "<i>{n}</i>").text()
    == "<g display='inline'><animate attributeName='display' values='inline;inline;none;inline' "
      + "calcMode='discrete' dur='6.8s' repeatCount='indefinite'/><i>1</i></g>"
      + "<g display='none'><animate attributeName='display' values='none;none;inline;none' "
      + "calcMode='discrete' dur='6.8s' repeatCount='indefinite'/><i>2</i></g>"
}

test "smooth and stepped tracks of the same frames last as long" {
  expect turning(List.filled(13, 0.0), "").text().contains("dur='5.1s'")
  expect tilting(List.filled(3, 0.0), "").text().contains("dur='5.1s'")
}

expect [-0.04, 2.26, -24.2].map(x => "{tenths(x)}") == ["0", "2.3", "-24.2"]
