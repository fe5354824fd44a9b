expect result_name("Poäng chair-2.0", ".out") == "Poäng chair-2.0.out"
expect result_name("../etc/passwd", ".out") == "%2E.%2Fetc%2Fpasswd.out"
expect result_name("-50%\n", ".out") == "%2D50%25%0A.out"
expect result_name(['P', 0xe4], ".out") == "P%E4.out"
expect failure_name("a/b", Set()) == "a%2Fb.err"
expect result_name("702.611.50", "") == "702.611.50"
expect result_name(".", ".") == "%2E."

test "long products that differ only at the end get different names, which fit" {
  start = each("x", "/", "ä").repeat(300)
  expect result_name("{start}1", ".out") != result_name("{start}2", ".out")
  expect result_name("{start}1", ".out").size <= 255
}

test "a name is one visible file's, and says which product it's for" (product: List<u8>) {
  if product.is_empty() { return }  // A file with an empty product is refused.
  name = result_name(product, ".out")
  expect failure_name(product, Set()) == name.trim_suffix(".out") + ".err"
  expect not name.has('/') and not name.has(0) and not name.starts_with(".") and name.size <= 255
  if not name.has('~') {
    expect name.trim_suffix(".out").bytes.percent_decode() == product
  }
}

test "an ending takes the place of .out, and a name is cut further only if it wouldn't fit" {
  product = each("x", "/", "ä", "€").repeat(each(1, 60, 180, 181, 300))
  ending = "e".repeat(each(0..=20))
  stem = copy result_name(product, ".out").trim_suffix(".out")
  name = result_name(product, ending)
  if stem.size + ending.size <= 255 {
    expect name == stem + ending
  } else {
    expect 253 <= name.size <= 255 and name.ends_with(stem.last_bytes(65) + ending)
    expect stem.starts_with(name.cut('~').0)
  }
}

test "an ending has only ASCII letters, digits, dots, dashes and underscores" {
  char = Char(each(u8(0)..=255))
  allowed = "abcdefghijklmnopqrstuvwxyzABCDEFGHIJKLMNOPQRSTUVWXYZ0123456789.-_"
  expect is_ending("a{char}b") == allowed.contains("{char}")
}

test "only a name that would be the manifest's has its first letter escaped" {
  at = each(1..=8)
  (product, ending) = (manifest_name[..at], manifest_name[at..])
  expect result_name(product, ending) == "%4DANIFEST"
  expect result_name(product, "{ending}.out") == "MANIFEST.out"
  expect result_name(product.lower_ascii(), ending.lower_ascii()) == "manifest"
}

test "a failure has the spare ending just when its usual name is a result's" {
  product = each("sofa", "a/b", "ä".repeat(300))
  ending = each("", "r", "err", ".err", "_.err", ".ERR", ".out")
  name = failure_name(product, Set.of([result_name(product, ending)]))
  stem = copy result_name(product, ".out").trim_suffix(".out")
  expect name == stem + if ending == ".err" { "~failed" } else { ".err" }
}
