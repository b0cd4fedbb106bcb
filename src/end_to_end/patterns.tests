// Which files --sensitive picks.
import server/scenarios { run_command }
import ../main { link, symlink, with_tree }

test "--sensitive picks files by their name, their path or a folder above them" with scenarios {
  (options, heading) = each(
    ("--sensitive *.csv", "2 sensitive files"),
    ("--sensitive pay", "2 sensitive files"),
    ("--sensitive comp/", "3 sensitive files"),
    ("--sensitive /hr/*/offer.pdf", "1 sensitive file"),
    ("--sensitive www --sensitive *.csv --sensitive 2026.*", "3 sensitive files"),
  )
  with_tree(() => {
    expect run_command("/srv {options}").stdout.starts_with("Survey of /srv: {heading}\n")
  })
}

test "a sensitive file's other names are routes, even if they don't match" with scenarios {
  with_tree(() => {
    link("/srv/hr/comp/pay/2027.csv", "/srv/www/logo.png")
    expect run_command("/srv --sensitive pay").stdout.contains("0  /srv/www/logo.png  (no barrier)")
  })
}

test "a matching link out of the tree picks nothing in it" with scenarios {
  target: Path = each("/srv/www/copy.csv", "/srv/hr")
  with_tree(() => {
    link("/srv/hr/comp/pay/2027.csv", "/srv/www/copy.csv")
    symlink(target, "/srv/hr/comp/offer.link")
    result = run_command("/srv/hr/comp --sensitive offer.*")
    expect result.exit_code == 3
      and result.stdout.starts_with("Survey of /srv/hr/comp: 1 sensitive file\n")
  })
}
