import ./fixtures { host_named }

test "a host has one spelling" {
  expect host_named(each("example.com", "Example.COM", "example.com.")) == "example.com"
}

test "what isn't a host name is refused" {
  text = each(
    "",
    ".",
    "a..com",
    ".a.com",
    "a.com..",
    "*.a.com",
    "a.com:443",
    "https://a.com",
    "a.com/",
    " a.com",
    "bücher.de",
    "a%2ecom",
  )
  expect Host.read(text) is none
}

test "a label has up to 63 bytes, and a name up to 253" {
  expect Host.read("a".repeat(63)) is not none and Host.read("a".repeat(64)) is none
  expect Host.read("a.".repeat(126) + "a") is not none
    and Host.read("a.".repeat(126) + "aa") is none
}

test "addresses and top-level domains aren't sites" {
  expect not host_named(each("com", "localhost", "10.0.0.1", "1.0x7f")).is_site_name()
  expect host_named(each("a.com", "3.com", "a.xn--p1ai")).is_site_name()
}

test "a subdomain begins at a dot" {
  domain = host_named("example.com")
  expect host_named(each("example.com", "a.example.com", "a.b.example.com")).is_within(domain)
  expect not host_named(each("com", "badexample.com", "example.com.evil.org")).is_within(domain)
}

expect host_named("a.b.com").enclosing_names() == ["a.b.com", "b.com", "com"]
