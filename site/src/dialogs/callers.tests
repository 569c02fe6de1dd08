import test_tabs { BrowserTab, css, open_tab }
import ../driver { open_project, outcomes, paste_callers, set_aside, step_rates }

with test_tabs

test "pasted callers are summed up first, and then replace the old ones" {
  tab = open_project()
  paste_callers(tab, "Name\tSpeed\nIda\t1.7 Mbps\nJon\t20\nKim\t120")
  expect tab.texts(css(".summary"))
    == ["The slowest is Jon at 20 kbps, and the fastest is Ida at 1,700 kbps."]
  expect outcomes(tab) == "5 2 1"
  tab.click("Use 3 callers")
  expect outcomes(tab) == "1 1 1" and tab.count(css("dialog")) == 0
}

test "a line that can't be read is named, stays flagged, and can be corrected" {
  tab = open_project()
  paste_callers(tab, "Ida, 500\nJon, fast")
  expect tab.texts(css(".problems p")) == ["Line 2, “Jon, fast”, doesn't end with a speed."]
  tab.click("Use 1 caller")
  expect tab.has_text(css(".uncounted"), "leaves out 1 pasted line")
  tab.click("Paste callers")
  expect tab.value("Callers") == "Ida, 500\nJon, fast"
  tab.type("Callers", "Ida, 500\nJon, 900")
  tab.click("Use 2 callers")
  expect tab.count(css(".uncounted")) == 0 and outcomes(tab) == "2 0 0"
}

test "a caller with no speed is flagged, and gets no step" {
  tab = open_tab("/")
  paste_callers(tab, "ID\tSpeed (kbps)\n1041\t450\n1042\t\n1043\t120")
  expect tab.texts(css(".problems p")) == ["Line 3, “1042”, doesn't end with a speed."]
  tab.click("Use 2 callers")
  expect tab.texts(css(".verdict h2")) == ["1 of 2 callers would get readable signing"]
  expect step_rates(tab) == ["120 kbps", "450 kbps"]
  expect tab.has_text(css(".uncounted"), "leaves out 1 pasted line")
}

test "a caller's number isn't taken for a speed that comes before it" {
  tab = open_project()
  paste_callers(tab, "Speed\tID\n450\t1041\n120\t1042")
  expect tab.texts(css(".summary"))
    == ["The slowest is 1042 at 120 kbps, and the fastest is 1041 at 450 kbps."]
  tab.click("Use 2 callers")
  expect outcomes(tab) == "1 1 0" and step_rates(tab) == ["120 kbps", "450 kbps"]
}

test "every line that's left out is given by its number, however many there are" {
  set_time_limit(120s)
  tab = open_tab("/")
  tab.click("Paste callers")
  for count in [1, 4, 5, 6, 300] {
    tab.type("Callers", "Ida\t500\nJon\t\n".repeat(count))
    words = tab.texts(css(".problems p")).join(" ").replace(",", " ").replace(".", " ")
    expect words.words().list().filter_map(word => word.to_int())
      == List.filled_by(count, at => 2 * at + 2)
  }
}

test "ids and speeds that run together can't be used until they have a heading" {
  lines = "1041,450\n1042,1200\n1043,90"
  advice = "needs a heading such as “ID,Speed”, or Mbps if the commas are decimal points"
  tab = open_tab("/")
  paste_callers(tab, lines)
  expect tab.texts(css(".problems p")) == [
    "Line 1, “1041,450”, {advice}.",
    "Line 2, “1042,1200”, {advice}.",
    "Line 3, “1043,90”, {advice}.",
  ]
  expect tab.is_disabled("Use 0 callers")
  tab.type("Callers", "ID,Speed\n{lines}")
  tab.click("Use 3 callers")
  expect tab.texts(css(".verdict h2")) == ["2 of 3 callers would get readable signing"]
}

test "a caller who's taken for the heading doesn't go unmentioned" {
  tab = open_project()
  paste_callers(tab, "\nAna, no connection\nBo, 300")
  expect tab.texts(css(".heading")) == ["Line 2, “Ana, no connection”, is taken as the heading."]
  tab.type("Callers", "Name, Speed\nAna, no connection\nBo, 300")
  expect tab.texts(css(".problems p"))
    == ["Line 2, “Ana, no connection”, doesn't end with a speed."]
  tab.type("Callers", "Bo, 300")
  expect tab.count(css(".heading")) == 0
}

test "speeds that look like Mbps are queried" {
  warning = "Most of these are too slow for any video. Are they in Mbps?"
  tab = open_project()
  paste_callers(tab, "0.15\n2.5\n40")
  expect tab.is_visible(warning)
  tab.type("Speeds with no unit are in", "Mbps")
  expect not tab.is_visible(warning)
  tab.click("Use 3 callers")
  expect outcomes(tab) == "2 1 0"
}

test "a heading's unit is believed" {
  tab = open_project()
  paste_callers(tab, "caller,speed_mbps\nIda,50\nJon,0.12")
  expect tab.is_visible("The heading says that speeds are in Mbps.")
  tab.click("Use 2 callers")
  expect outcomes(tab) == "1 1 0"
}

test "a heading in Mb/s is believed too" {
  tab = open_tab("/")
  paste_callers(tab, "Name,Speed (Mb/s)\nAna,0.8\nBo,30\nCy,50")
  expect tab.is_visible("The heading says that speeds are in Mbps.")
  expect tab.texts(css(".summary"))
    == ["The slowest is Ana at 800 kbps, and the fastest is Cy at 50,000 kbps."]
}

test "a repeated name is one caller, unless the team says otherwise" {
  tab = open_project()
  paste_callers(tab, "Ida, 900\nIda, 120")
  expect tab.is_visible("Use 1 caller")
  tab.click("Count a repeated name once, at its slowest")
  tab.click("Use 2 callers")
  expect outcomes(tab) == "1 1 0"
}

fn verdict(tab: BrowserTab) -> Text { tab.texts(css(".verdict h2")).join(" ") }

test "a log with a row for each call counts each caller once" {
  for log in [
    "Name,Date,Speed\nAna,2027-01-04,900\nAna,2027-01-05,120\nBo,2027-01-05,450\nAna,2027-01-06,800",
    "Date,Name,Speed\n2027-01-04,Ana,900\n2027-01-05,Ana,120\n2027-01-05,Bo,450\n2027-01-06,Ana,800",
  ] {
    tab = open_tab("/", browser: log)
    paste_callers(tab, log)
    expect tab.texts(css(".told-apart")) == ["Name tells callers apart."]
    expect tab.texts(css(".summary"))
      == ["The slowest is Ana at 120 kbps, and the fastest is Bo at 450 kbps."]
    tab.click("Use 2 callers")
    expect verdict(tab) == "1 of 2 callers would get readable signing"
    expect step_rates(tab) == ["120 kbps", "450 kbps"]
    tab.click("Paste callers")
    tab.click("Count a repeated name once, at its slowest")
    tab.click("Use 4 callers")
    expect verdict(tab) == "3 of 4 callers would get readable signing"
  }
}

test "unnamed callers on the same date are each counted" {
  tab = open_tab("/")
  paste_callers(tab, "Name,Date,Speed\n,2027-01-04,450\n,2027-01-04,300\nBo,2027-01-04,120")
  tab.click("Use 3 callers")
  expect verdict(tab) == "2 of 3 callers would get readable signing"
}

test "withheld callers are each counted" {
  tab = open_tab("/")
  paste_callers(tab, "Name,Speed\nWithheld,900\nwithheld,120\nWithheld,450\nAna,800\nAna,300")
  tab.click("Use 4 callers")
  expect verdict(tab) == "3 of 4 callers would get readable signing"
}

test "a heading in bps is believed, though bps can't be chosen" {
  tab = open_tab("/")
  tab.click("Paste callers")
  expect tab.texts(css("dialog option")) == ["kbps", "Mbps"]
  tab.type("Callers", "Name,Speed (bps)\nAna,90000\nBo,450500\nCy,25000000")
  expect tab.is_visible("The heading says that speeds are in bps.")
  tab.click("Use 3 callers")
  expect verdict(tab) == "2 of 3 callers would get readable signing"
  expect step_rates(tab) == ["90 kbps", "450 kbps", "6,000 kbps"]
}

test "speeds in Gbps or bytes can't be used until they're converted" {
  advice = "is under a heading in Gbps or bytes, so convert the speeds to kbps or Mbps"
  tab = open_tab("/")
  tab.click("Paste callers")
  for unit in ["Gbps", "MB/s", "KBps"] {
    tab.type("Callers", "Name,Speed ({unit})\nAna,90000\nBo,450500\nCy,25000000")
    expect tab.texts(css(".problems p")) == [
      "Line 2, “Ana,90000”, {advice}.",
      "Line 3, “Bo,450500”, {advice}.",
      "Line 4, “Cy,25000000”, {advice}.",
    ]
    expect tab.is_disabled("Use 0 callers")
  }
}

test "a speed with two readings is explained, and is read again if the unit changes" {
  tab = open_tab("/")
  paste_callers(tab, "Name;Speed\nAna;1.200\nBo;450")
  expect tab.texts(css(".problems p")) == [
    "Line 2, “Ana;1.200”, has a speed whose comma or point could mark thousands or decimals, "
      + "so write it in whole kbps, as in “1250 kbps”.",
  ]
  expect tab.is_visible("Use 1 caller")
  tab.type("Speeds with no unit are in", "Mbps")
  expect tab.count(css(".problems")) == 0 and tab.is_visible("Use 2 callers")
}

test "a heading under a title is named, and the title is left out" {
  tab = open_tab("/")
  paste_callers(tab, "Callers, January 2027\nSpeed,ID\n450,1041\n120,1042")
  expect tab.texts(css(".heading")) == ["Line 2, “Speed,ID”, is taken as the heading."]
  expect tab.texts(css(".problems p")) == ["Line 1, “Callers, January 2027”, is above the heading."]
  expect tab.texts(css(".summary"))
    == ["The slowest is 1042 at 120 kbps, and the fastest is 1041 at 450 kbps."]
}

test "each column that tells callers apart is named, if the heading has several columns" {
  tab = open_project()
  paste_callers(tab, "Call ID,Name,Speed\n1,Ana,450\n2,Ana,300")
  expect tab.texts(css(".told-apart")) == ["Call ID and Name tell callers apart."]
  expect tab.is_visible("Use 2 callers")
  tab.type("Callers", "First name,Date,Last name,Speed,Phone number")
  expect tab.texts(css(".told-apart"))
    == ["First name, Last name and Phone number tell callers apart."]
  for text in ["Ana,450", "Connection speeds\nAna,450", "\tSpeed\t\nAna\t450"] {
    tab.type("Callers", text)
    expect tab.count(css(".told-apart")) == 0
  }
}

test "a surname tells callers with the same first name apart" {
  tab = open_tab("/")
  paste_callers(
    tab,
    "First name,Surname,Speed\nAna,Lopez,100\nAna,Smith,3000\nAna,Chen,900\nBo,Lee,900",
  )
  expect tab.texts(css(".told-apart")) == ["First name and Surname tell callers apart."]
  tab.click("Use 4 callers")
  expect verdict(tab) == "3 of 4 callers would get readable signing"
}

test "with no name or id, the page says that every row is counted separately" {
  advice = "No column tells callers apart, so every row is counted separately. "
    + "A column headed “Name” or “ID” would have repeats counted once."
  tab = open_project()
  paste_callers(tab, "Customer,Speed\nAna,450\nAna,300")
  expect tab.texts(css(".told-apart")) == [advice] and tab.is_visible("Use 2 callers")
  tab.type("Callers", "Connection,Speed\n4G,450\n4G,300\nWi-Fi,1200")
  expect tab.texts(css(".told-apart")) == [advice]
  expect not tab.is_visible("Count a repeated name once, at its slowest")
  tab.click("Use 3 callers")
  tab.click("Everyone (3)")
  expect tab.texts(css("tbody td")).chunks(6).map(cells => "{cells[0]} at {cells[1]}")
    == ["4G at 300 kbps", "4G at 450 kbps", "Wi-Fi at 1,200 kbps"]
}

test "canceling changes nothing, and an empty list can't be used" {
  tab = open_tab("/")
  tab.click("Paste callers")
  expect tab.value("Callers") == "" and tab.is_disabled("Use 0 callers")
  tab.type("Callers", "500")
  tab.press("escape")
  expect tab.count(css("dialog")) == 0 and tab.is_disabled("Undo")
}

const slower = "Each row's connection is the slower of its download and its upload."

test "speed tests are planned for at the slower of their two directions" {
  tab = open_tab("/")
  paste_callers(
    tab,
    "Name,Download (Mbps),Upload (Mbps),Ping (ms)\n"
      + "Ana,20,0.15,35\nBo,0.9,5,20\nCy,0.4,0.4,80\nDee,,0.09,50\nana,3,2,30",
  )

  expect tab.texts(css(".directions")) == [slower]
  expect tab.texts(css(".units")) == ["The heading says that speeds are in Mbps."]
  expect tab.texts(css(".told-apart")) == ["Name tells callers apart."]
  expect tab.texts(css(".problems p"))
    == ["Line 5, “Dee,,0.09,50”, has no download speed that can be read."]
  tab.click("Use 3 callers")
  expect step_rates(tab) == ["150 kbps", "400 kbps", "900 kbps"] and outcomes(tab) == "2 1 0"

  set_aside(tab, 20, 32)
  expect step_rates(tab) == ["88 kbps", "280 kbps", "680 kbps"] and outcomes(tab) == "2 1 0"
  tab.click("Everyone (3)")
  expect tab.texts(css("tbody td")).chunks(7).map(cells => cells[..3].join(", "))
    == ["Ana, 150 kbps, 88 kbps", "Cy, 400 kbps, 288 kbps", "Bo, 900 kbps, 688 kbps"]
}

test "a title above speed tests doesn't make their downloads into names" {
  tab = open_tab("/")
  paste_callers(tab, "Speed tests\nDownload,Upload\n150,900\n3000,100\n1500,1200")
  expect tab.texts(css(".heading")) == ["Line 2, “Download,Upload”, is taken as the heading."]
  expect tab.texts(css(".problems p")) == ["Line 1, “Speed tests”, is above the heading."]
  tab.click("Use 3 callers")
  expect verdict(tab) == "1 of 3 callers would get readable signing"
}

test "each direction's unit is named, or can be chosen if the heading gives neither" {
  tab = open_project()
  paste_callers(tab, "Upload (kbps),ID,Download (Mbps)\n300,1041,20")
  expect tab.texts(css(".units"))
    == ["The heading says that downloads are in Mbps, and uploads in kbps."]
  tab.type("Callers", "Name,Download,Upload,Plan (kbps)\nAna,20,0.3,500")
  tab.type("Speeds with no unit are in", "Mbps")
  expect tab.has_text(css(".summary"), "Ana at 300 kbps") and tab.count(css(".units")) == 0
  tab.type("Callers", "Name,Download speed\nAna,450")
  expect tab.count(css(".directions")) == 0
}

test "a note doesn't make a slow caller readable, or leave them out" {
  for note in ["retested; 2800; 950", "\"Retested\nMonday,2800,950\nTuesday,2900,900\""] {
    tab = open_tab("/", browser: note)
    paste_callers(
      tab,
      "Name,Download,Upload,Notes\nAna,3000,100,\"wifi; upstairs\"\nBo,3000,100,wifi; upstairs\n"
        + "Cy,500,400,ok\nDee,3000,100,{note}",
    )

    expect tab.count(css(".problems")) == 0
    tab.click("Use 4 callers")
    expect verdict(tab) == "1 of 4 callers would get readable signing"
    expect step_rates(tab) == ["100 kbps", "400 kbps"]
  }
}

test "an address of two lines is part of its caller's row" {
  tab = open_tab("/")
  paste_callers(
    tab,
    "Name,Address,Speed\nAna,\"1 High St\nLeeds, UK\",100\nBo,\"9 Mill Rd\nLeeds, UK\",3000\n"
      + "Cy,York,400\nDee,\"2 Park Rd\nHull\",\nEd,York,",
  )

  expect tab.texts(css(".problems p")) == [
    "Line 7, “Dee,\"2 Park Rd Hull\",”, doesn't end with a speed.",
    "Line 9, “Ed,York,”, doesn't end with a speed.",
  ]

  tab.click("Use 3 callers")
  expect verdict(tab) == "2 of 3 callers would get readable signing"
}

test "a row that commas or semicolons could divide is explained" {
  tab = open_tab("/")
  paste_callers(tab, "Name,Speed (Mbps)\nAna,0.3\nCy;2\nDee;0,5")
  expect tab.texts(css(".problems p")) == [
    "Line 4, “Dee;0,5”, has two readings, as its semicolons could divide it too, "
      + "so divide it by commas, and quote any cell that has either.",
  ]
}
