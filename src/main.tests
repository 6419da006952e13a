// These tests run the real main on a simulated machine.
import json
import random
import server/scenarios { CommandResult, run_command, start_command, write_file }
import ./samples {
  alley, answer, coins, face, ferry, guards, inn, lamps, last_boat, letter, monk, prologue,
  question, sleeve, snow, threat, tower, warning, wharf, word_count,
}

// Runs a test's commands on a machine that has a master of two chapters.
fn with_tool(scene: fn()) {
  master = "@chapter free 下山\n{snow}{last_boat}@chapter paid 渡江\n{lamps}"
  scenarios.run(main, autostart: false, files: [("master", master)], scene)
}

fn refusal(message: Str) -> CommandResult {
  CommandResult { exit_code: 2, stderr: "storecheck: {message}\n" }
}

test "a faithful copy exits with 0" with scenarios {
  with_tool(() => {
    result = run_command("master master")
    expect result.exit_code == 0 and result.stdout.contains("Findings: none\n")
  })
}

test "the report gives positions in the original files" with scenarios {
  with_tool(() => {
    write_file("store", "@chapter free 1\n\n\u{3000}\u{3000}{snow}@chapter paid 2\n{lamps}")
    expect run_command("master store") == CommandResult {
      exit_code: 1,
      stdout: """
        Master: 2 chapters, 94 characters: 65 present, 0 altered, 29 missing
        Store: 2 chapters, 65 characters, 0 notices skipped
        Findings: 1 missing

        MISSING 29 characters: master text that the store doesn't have
          master 3:1-3:29 in #1 下山 (free)
                 鹿山的山门。⟦{last_boat.trim()}⟧她把仅有的三
          store  after 3:34 in #1 1 (free)
                 鹿山的山门。⟦⟧她把仅有的三

        Store chapters
          #1 1 (free)
            master 2:1-2:32 in #1 下山 (free): 32 characters
          #2 2 (paid)
            master 5:1-5:33 in #2 渡江 (paid): 33 characters

        Master chapters
          #1 下山 (free): 32 present, 0 altered, 29 missing
          #2 渡江 (paid): 33 present, 0 altered, 0 missing

        """,
    }
  })
}

test "a store's control characters don't reach the terminal" with scenarios {
  with_tool(() => {
    write_file("store", "@chapter free \u{1b}[2J\n\u{1b}[2J\n")
    stdout = run_command("master store").stdout
    expect stdout.contains("\u{fffd}[2J") and not stdout.contains("\u{1b}")
  })
}

test "input that can't be used exits with 2, and says where" with scenarios {
  with_tool(() => {
    write_file("typo", "@chapter free\n@chapter vip\n")
    write_file("empty", "@chapter free\n")
    write_file("gbk", [0xd1, 0xa9, 0xcf, 0xc2])
    write_file("words", "后 後\n软件 軟體\n")
    expect run_command("master absent") == refusal("absent: no such file or folder")
    expect run_command("master typo")
      == refusal("typo:2: expected @chapter, then free or paid, and then any title")
    expect run_command("empty master") == refusal("empty: the master has no text")
    expect run_command("master gbk") == refusal("gbk: it isn't UTF-8 text")
    expect run_command("master master --equivalents words")
      == refusal("words:2: expected one character, but found 软件")
    expect run_command("master").exit_code == 2
  })
}

test "a report that's lost exits with 3" with scenarios {
  with_tool(() => {
    process = start_command("master master")
    process.close_output()
    expect process.wait_for_exit(1m) == 3
  })
}

test "equivalents and notices are read from their files" with scenarios {
  with_tool(() => {
    traditional = (snow.trim() + last_boat).replace("剑", "劍")
    write_file("store", "@chapter free\n{traditional}求月票！\n@chapter paid\n{lamps}")
    write_file("same", "剑 劍\n")
    write_file("known", "求月票！\n")
    result = run_command("master store --equivalents same --notices known")
    expect result.exit_code == 0
    expect result.stdout.contains("Store: 2 chapters, 94 characters, 1 notice skipped\n")
  })
}

test "earlier editions are read from their files" with scenarios {
  with_tool(() => {
    write_file(
      "old",
      "@chapter free\n{snow.trim()}{last_boat.replace("南", "北")}@chapter paid\n{lamps}",
    )
    stdout = run_command("master old --earlier old --earlier master").stdout
    expect stdout.contains("Findings: 1 altered (1 outdated)\n")
    expect stdout.contains("  outdated: the store follows an earlier edition here\n")
  })
}

fn range(chapter: Int, line: Int, first: Int, last: Int) -> Text {
  place = `{"chapter":` + "{chapter},\"line\":{line},\"column\":"
  `{"first":` + "{place}{first}},\"last\":{place}{last}},\"characters\":{last - first + 1}}"
}

test "the JSON report has the findings, the map and the whole ledger" with scenarios {
  with_tool(() => {
    write_file("store", "@chapter free 全\n{snow}{lamps}")
    result = run_command("master store --json")
    expect result.exit_code == 1

    report = json.parse(result.stdout)
    expect report.at("totals").json() == `{"present":65,"altered":0,"missing":29}`
    (exposed, missing) = (report.at("findings").item(0), report.at("findings").item(1))
    expect exposed.at("kind").text() == "exposed"
      and exposed.at("store_text").text() == lamps.trim()
    expect exposed.at("master").json() == range(2, 5, 1, 33)
    expect exposed.at("store").json() == range(1, 3, 1, 33)
    expect missing.at("master_text").text() == last_boat.trim()
    expect missing.at("store_after").json() == `{"chapter":1,"line":2,"column":32}`
    expect report.at("store_chapters").item(0).at("master").item(0).at("first").json()
      == `{"chapter":1,"line":2,"column":1}`
    expect report.at("master_chapters").item(1).json()
      == `{"chapter":2,"title":"渡江","access":"paid","totals":{"present":33,"altered":0,"missing":0}}`
    expect report.at("ledger")
        .items()
        .map(entry => "{entry.at("status").text()} {entry.at("master").json()}")
      == [
        "present {range(1, 2, 1, 32)}",
        "missing {range(1, 3, 1, 29)}",
        "present {range(2, 5, 1, 33)}",
      ]
  })
}

test "two short lines that changed places are reported as out of order" with scenarios {
  with_tool(() => {
    write_file("master", "@chapter free 第一章\n{snow}{question}{answer}{ferry}")
    write_file("store", "@chapter free 第一章\n{snow}{answer}{question}{ferry}")
    expect run_command("master store") == CommandResult {
      exit_code: 1,
      stdout: """
        Master: 1 chapter, 97 characters: 97 present, 0 altered, 0 missing
        Store: 1 chapter, 97 characters, 0 notices skipped
        Findings: 1 misplaced

        MISPLACED 14 characters: this passage is out of order
          master 4:1-4:14 in #1 第一章 (free)
                 要过江吗？”⟦“我有急事，多少钱都可以。”⟧渡口的老船家
          store  3:1-3:14 in #1 第一章 (free)
                 鹿山的山门。⟦“我有急事，多少钱都可以。”⟧“姑娘，这么

        Store chapters
          #1 第一章 (free)
            master 2:1-2:32 in #1 第一章 (free): 32 characters
            master 4:1-4:14 in #1 第一章 (free): 14 characters
            master 3:1-3:15 in #1 第一章 (free): 15 characters
            master 5:1-5:36 in #1 第一章 (free): 36 characters

        Master chapters
          #1 第一章 (free): 97 present, 0 altered, 0 missing

        """,
    }
  })
}

test "a table whose lines end in a carriage return isn't one big group" with scenarios {
  with_tool(() => {
    misprint = last_boat.replace("南", "北")
    write_file("store", "@chapter free\n{snow}{misprint}@chapter paid\n{lamps}")
    write_file("same", "南 湳\r北 苝\r")
    expect run_command("master store --equivalents same").stdout.contains("Findings: 1 altered\n")
  })
}

test "a chapter after a carriage return isn't taken for its title" with scenarios {
  with_tool(() => {
    store = "@chapter free 一\n{snow}{last_boat}@chapter free 二\n{lamps}"
    write_file("store", store.replace("\n", "\r"))
    expect run_command("master store").stdout.contains("Findings: 1 exposed\n")
  })
}

test "a report doesn't depend on how any line of any file ends" (seed: u32) with scenarios {
  var rng = random.new(seed)
  misprint = last_boat.replace("南", "北")
  files: List<(Text, List<Text>)> = [
    ("master", ["@chapter free 一", snow, last_boat, "@chapter paid 二", lamps]),
    ("old", ["@chapter free 一", snow, misprint, "@chapter paid 二", lamps]),
    ("store", ["@chapter free 1", snow, "求月票", misprint, "@chapter free 2", lamps, "请收藏"]),
    ("same", ["// 注", "南 湳", "北 苝"]),
    ("known", ["求月票", "请收藏"]),
  ]

  command = "master store --earlier old --equivalents same --notices known"
  with_tool(() => {
    for (name, lines) in files {
      write_file("./{name}", lines.map(line => copy line.trim()).join("\n"))
    }

    expected = run_command(command)
    expect expected.stdout.contains("Findings: 1 exposed, 1 altered (1 outdated)\n")

    for (name, lines) in files {
      ended = lines.map(line => line.trim() + ["\n", "\r\n", "\r", "\r\r\n"][rng.below(4)])
      write_file("./{name}", ended.join(""))
    }

    expect run_command(command) == expected
  })
}

const five_coins = coins.replace("三", "五")
const old_sword = snow.replace("旧剑", "舊劍")
const indent = "\u{3000}\u{3000}"
const advert = "[广告]下载客户端"
const plea = "喜欢本书请投月票！"

fn chapter(heading: Str, lines: [Str], margin: Str = "") -> Text {
  "@chapter {heading}\n" + lines.map(line => "{margin}{line.trim()}\n").join("")
}

const first_chapters = chapter("free 第一章", [snow, letter], indent)
  + chapter("free 第二章", [ferry, monk, coins], indent)
  + chapter("paid 第三章", [face, tower], indent)

const first_entries = """
  missing [说，江面封冻以前，只剩最后一班船肯往南边去了，要走就得趁早。] [{monk.trim()}] []
  altered [和尚，膝上横着一根铁杖，从头到尾没有抬过一次眼。沈青把仅有的] [三] [五]
  added [了三天三夜，沈青背着师父留下的舊劍，独自走出了白鹿山的山门。] [] [[广告]下载客户端]

  """

// Runs the weekly check, with the store's equivalents and notices.
fn check_weekly(options: Str) -> CommandResult {
  write_file("same", "旧 舊\n剑 劍\n")
  write_file("known", "{plea}\n")
  run_command("master store --equivalents same --notices known {options}")
}

test "findings stay accepted when both books have grown and been divided again" with scenarios {
  with_tool(() => {
    write_file(
      "master",
      chapter("free 楔子", [prologue], indent)
        + first_chapters
        + chapter("paid 第四章", [wharf, guards], indent),
    )
    write_file(
      "store",
      chapter("free 第1节", [prologue, snow, advert])
        + chapter("free 第2节", [letter, ferry, plea, five_coins])
        + chapter("paid 第3节", [face, tower, wharf])
        + chapter("paid 第4节", [guards]),
    )
    write_file("accepted", "// 第一周\n\n{first_entries}")
    expect check_weekly("--accepted accepted") == CommandResult {
      exit_code: 0,
      stdout: """
        Master: 5 chapters, 345 characters: 307 present, 1 altered, 37 missing
        Store: 4 chapters, 317 characters, 1 notice skipped
        Findings: none
        Accepted: 3 findings

        Store chapters
          #1 第1节 (free)
            master 2:3-4:34 from #1 楔子 (free) to #2 第一章 (free): 62 characters
          #2 第2节 (free)
            master 5:3-7:38 from #2 第一章 (free) to #3 第二章 (free): 77 characters
            master 9:3-9:36 in #3 第二章 (free): 34 characters
          #3 第3节 (paid)
            master 11:3-14:33 from #4 第三章 (paid) to #5 第四章 (paid): 97 characters
          #4 第4节 (paid)
            master 15:3-15:40 in #5 第四章 (paid): 38 characters

        Master chapters
          #1 楔子 (free): 30 present, 0 altered, 0 missing
          #2 第一章 (free): 73 present, 0 altered, 0 missing
          #3 第二章 (free): 69 present, 1 altered, 37 missing
          #4 第三章 (paid): 66 present, 0 altered, 0 missing
          #5 第四章 (paid): 69 present, 0 altered, 0 missing

        """,
    }
  })
}

test "a loss that has grown is new, and so is the same edit somewhere else" with scenarios {
  with_tool(() => {
    write_file("master", first_chapters)
    write_file(
      "store",
      chapter("free 第1节", [snow, letter, ferry, five_coins.trim_prefix("沈青")])
        + chapter("paid 第2节", [face, advert, tower]),
    )
    write_file("accepted", first_entries)
    expect check_weekly("--accepted accepted") == CommandResult {
      exit_code: 1,
      stdout: """
        Master: 3 chapters, 246 characters: 206 present, 1 altered, 39 missing
        Store: 2 chapters, 216 characters, 0 notices skipped
        Findings: 1 missing, 1 added
        Accepted: 1 finding (unused lines: 1, 3)

        MISSING 39 characters: master text that the store doesn't have
          master 6:3-7:4 in #2 第二章 (free)
                 走就得趁早。⟦船舱里已经坐了一个戴斗笠的和尚，膝上横着一根铁杖，从头到尾没有抬过一次眼。 沈青⟧把仅有的三枚
          store  after 4:36 in #1 第1节 (free)
                 走就得趁早。⟦⟧把仅有的五枚

        ADDED 9 characters: store text that isn't in the master
          store  8:1-8:9 in #2 第2节 (paid)
                 见不到的脸。⟦[广告]下载客户端⟧“信是我写的

        Store chapters
          #1 第1节 (free)
            master 2:3-5:38 from #1 第一章 (free) to #2 第二章 (free): 109 characters
            master 7:5-7:36 in #2 第二章 (free): 32 characters
          #2 第2节 (paid)
            master 9:3-10:36 in #3 第三章 (paid): 66 characters

        Master chapters
          #1 第一章 (free): 73 present, 0 altered, 0 missing
          #2 第二章 (free): 67 present, 1 altered, 39 missing
          #3 第三章 (paid): 66 present, 0 altered, 0 missing

        """,
    }
  })
}

test "always entries go first, and leave outdated and paywall findings open" with scenarios {
  with_tool(() => {
    edition = chapter("free 第一章", [inn, alley, warning])
      + chapter("paid 第二章", [sleeve, threat, coins])
    store = chapter("free 第1节", [inn, alley, warning])
      + chapter("free 第2节", [sleeve, threat])
      + chapter("paid 第3节", [coins])

    write_file("master", edition)
    write_file("old", edition.replace(coins, five_coins))
    write_file("store", store.replace("杀", "*").replace("三", "五"))
    write_file(
      "accepted",
      "altered [那一夜，黑衣人] [杀] [*]\nalways [杀] [*]\nalways [三] [五]\nalways [杀人] [**]\n",
    )
    expect run_command("master store --earlier old --accepted accepted") == CommandResult {
      exit_code: 1,
      stdout: """
        Master: 2 chapters, 192 characters: 187 present, 5 altered, 0 missing
        Store: 3 chapters, 192 characters, 0 notices skipped
        Findings: 1 exposed, 1 altered (1 outdated)
        Accepted: 4 findings (unused lines: 1, 4)

        EXPOSED 61 characters: paid text that the store gives away
          master 6:1-7:31 in #2 第二章 (paid)
                 万不要招惹。⟦她低头看了看袖口，不知什么时候也沾上了血 ⋯ 个才放话，说天亮以前要杀光整条街的活口。⟧沈青把仅有的
          store  6:1-7:31 in #2 第2节 (free)
                 万不要招惹。⟦她低头看了看袖口，不知什么时候也沾上了血 ⋯ 个才放话，说天亮以前要*光整条街的活口。⟧沈青把仅有的

        ALTERED 1 character: the store words this differently
          outdated: the store follows an earlier edition here
          master 8:7-8:7 in #2 第二章 (paid)
                 沈青把仅有的⟦三⟧枚铜钱放在船
          store  9:7-9:7 in #3 第3节 (paid)
                 沈青把仅有的⟦五⟧枚铜钱放在船

        Store chapters
          #1 第1节 (free)
            master 2:1-4:33 in #1 第一章 (free): 97 characters
          #2 第2节 (free)
            master 6:1-7:31 in #2 第二章 (paid): 61 characters
          #3 第3节 (paid)
            master 8:1-8:34 in #2 第二章 (paid): 34 characters

        Master chapters
          #1 第一章 (free): 94 present, 3 altered, 0 missing
          #2 第二章 (paid): 93 present, 2 altered, 0 missing

        """,
    }
  })
}

test "an entry accepts the first of two findings that it fits, and JSON lists both" with scenarios {
  with_tool(() => {
    write_file("master", chapter("free 第一章", [ferry, monk, coins, face]))
    write_file(
      "store",
      chapter("free 第1节", [ferry, monk, five_coins, face])
        + chapter("free 第2节", [monk, five_coins]),
    )
    write_file(
      "accepted",
      """
        altered [和尚，膝上横着一根铁杖，从头到尾没有抬过一次眼。沈青把仅有的] [三] [五]
        repeated [江心，和尚忽然摘下斗笠，露出一张她以为这辈子再也见不到的脸。] [{monk.trim()}{coins.trim()}] [{monk.trim()}{five_coins.trim()}]
        """,
    )

    expected = [
      `{"totals":{"present":138,"altered":1,"missing":0},"notices_skipped":0,"findings":[`,
      `{"kind":"altered","outdated":false,"master":{"first":{"chapter":1,"line":4,"column":7},`,
      `"last":{"chapter":1,"line":4,"column":7},"characters":1},"master_text":"三",`,
      `"store":{"first":{"chapter":2,"line":8,"column":7},`,
      `"last":{"chapter":2,"line":8,"column":7},"characters":1},"store_text":"五"}],"accepted":[`,
      `{"kind":"repeated","outdated":false,"master":{"first":{"chapter":1,"line":3,"column":1},`,
      `"last":{"chapter":1,"line":4,"column":34},"characters":71},`,
      `"master_text":"船舱里已经坐了一个戴斗笠的和尚，膝上横着 ⋯ ，回头望了一眼，山上的灯火已经全都灭了。",`,
      `"store":{"first":{"chapter":2,"line":7,"column":1},`,
      `"last":{"chapter":2,"line":8,"column":34},"characters":71},`,
      `"store_text":"船舱里已经坐了一个戴斗笠的和尚，膝上横着 ⋯ ，回头望了一眼，山上的灯火已经全都灭了。"},`,
      `{"kind":"altered","outdated":false,"master":{"first":{"chapter":1,"line":4,"column":7},`,
      `"last":{"chapter":1,"line":4,"column":7},"characters":1},"master_text":"三",`,
      `"store":{"first":{"chapter":1,"line":4,"column":7},`,
      `"last":{"chapter":1,"line":4,"column":7},"characters":1},"store_text":"五"}],`,
      `"unused_lines":[],"store_chapters":[{"chapter":1,"title":"第1节","access":"free",`,
      `"master":[{"first":{"chapter":1,"line":2,"column":1},`,
      `"last":{"chapter":1,"line":5,"column":32},"characters":139}]},`,
      `{"chapter":2,"title":"第2节","access":"free",`,
      `"master":[{"first":{"chapter":1,"line":3,"column":1},`,
      `"last":{"chapter":1,"line":4,"column":34},"characters":71}]}],"master_chapters":[`,
      `{"chapter":1,"title":"第一章","access":"free","totals":{"present":138,"altered":1,"missing":0}}],`,
      `"ledger":[{"status":"present","master":{"first":{"chapter":1,"line":2,"column":1},`,
      `"last":{"chapter":1,"line":4,"column":6},"characters":79}},{"status":"altered",`,
      `"master":{"first":{"chapter":1,"line":4,"column":7},`,
      `"last":{"chapter":1,"line":4,"column":7},"characters":1}},{"status":"present",`,
      `"master":{"first":{"chapter":1,"line":4,"column":8},`,
      `"last":{"chapter":1,"line":5,"column":32},"characters":59}}]}`,
    ]

    expect run_command("master store --accepted accepted --json")
      == CommandResult { exit_code: 1, stdout: expected.join("") + "\n" }
  })
}

test "an accepted file that can't be used exits with 2, and says where" with scenarios {
  with_tool(() => {
    write_file("master", chapter("free 第一章", [coins]) + chapter("paid 第二章", [face]))
    write_file("store", chapter("free 第1节", [coins, face]))
    write_file(
      "leak",
      "// 限时免费\nalways [杀] [*]\nexposed [{coins.trim_prefix("沈青把仅").trim()}] [{face.trim()}] [{face.trim()}]\n",
    )
    write_file("blanket", "always [] []")
    write_file("short", "\nmissing [雪] []")
    expect run_command("master store --accepted leak")
      == refusal("leak:3: exposed and locked findings can't be accepted")
    expect run_command("master store --accepted blanket")
      == refusal("blanket:1: an always entry needs some wording")
    expect run_command("master store --accepted short")
      == refusal("short:2: expected KIND [BEFORE] [MASTER] [STORE], or always [MASTER] [STORE]")
    expect run_command("master store --accepted absent")
      == refusal("absent: no such file or folder")
  })
}

test "a file that accepts nothing only adds to the report" with scenarios {
  with_tool(() => {
    write_file("store", chapter("free", [snow, lamps]))
    write_file("empty", "")
    write_file("stale", "\n".repeat(1233) + "always [杀] [*]")
    (plain, counts) = (run_command("master store").stdout, "Findings: 1 exposed, 1 missing\n")
    expect run_command("master store --accepted empty").stdout
      == plain.replace(counts, "{counts}Accepted: 0 findings\n")
    expect run_command("master store --accepted stale").stdout
      .contains("Accepted: 0 findings (unused lines: 1234)\n")

    added = `"accepted":[],"unused_lines":[1234],`
    with_stale = run_command("master store --json --accepted stale").stdout
    expect with_stale.contains(added)
    expect with_stale.replace(added, "") == run_command("master store --json").stdout
  })
}

test "entries have the books' own spelling, without layout, headings or notices" with scenarios {
  with_tool(() => {
    write_file("master", first_chapters)
    write_file(
      "store",
      chapter("free 第1节", [old_sword, plea, advert, letter, ferry])
        + chapter("free 第2节", [five_coins, face])
        + chapter("paid 第3节", [tower]),
    )
    expect check_weekly("--entries") == CommandResult { exit_code: 1, stdout: first_entries }
  })
}

test "one always entry is printed for three open findings that are alike" with scenarios {
  with_tool(() => {
    store = chapter("free 第1节", [inn, alley])
      + chapter("free 第2节", [warning, sleeve, threat, wharf, guards])
      + chapter("free 第3节", [wharf])

    write_file(
      "master",
      chapter("free 第一章", [inn, alley, warning])
        + chapter("free 第二章", [sleeve, threat, wharf, guards]),
    )
    write_file("store", store.replace("杀", "*").replace("血", "*"))
    write_file(
      "accepted",
      "altered [柜台底下不敢出声。沈青从后窗翻出去，看见巷口的青石板上有一摊] [血] [*]\n",
    )
    expect run_command("master store --accepted accepted --entries") == CommandResult {
      exit_code: 1,
      stdout: """
        repeated [问过往行人，轮到她时，只朝背上那把剑多看了两眼，便挥手放行。] [{wharf.trim()}] [{wharf.trim()}]
        always [杀] [*]
        altered [捕文书，千万不要招惹。她低头看了看袖口，不知什么时候也沾上了] [血] [*]

        """,
    }
  })
}

test "--entries has the report's exit code, and can't be used with --json" with scenarios {
  with_tool(() => {
    write_file("master", chapter("free 第一章", [coins]) + chapter("paid 第二章", [face]))
    write_file("store", chapter("free 第1节", [coins, face]))
    expect run_command("master store --entries") == CommandResult { exit_code: 1 }
    expect run_command("master master --entries") == CommandResult { exit_code: 0 }

    both = run_command("master store --entries --json")
    expect both.exit_code == 2 and both.stdout == ""
    expect both.stderr.contains("--entries can't be used with --json")
  })
}

test "the entry for a control character fits only that character" with scenarios {
  with_tool(() => {
    write_file("master", chapter("free", [snow]))
    write_file("store", chapter("free", ["\u{1b}[2J", snow]))
    printed = run_command("master store --entries").stdout
    expect printed == `added [] [] [\u{1b}[2J]` + "\n"

    write_file("accepted", printed)
    expect run_command("master store --accepted accepted --entries")
      == CommandResult { exit_code: 0 }
    for other in ["\u{7}[2J", "\u{fffd}[2J", `\u{1b}[2J`, "[2J"] {
      write_file("store", chapter("free", [other, snow]))
      expect run_command("master store --accepted accepted").stdout
        .contains("Findings: 1 added\nAccepted: 0 findings (unused lines: 1)\n")
    }
  })
}

// Checks a store's copy of the first chapters, with these notices.
fn check_notices(store: Str, known: Str, options: Str = "") -> CommandResult {
  write_file("master", first_chapters)
  write_file("store", store)
  write_file("known", known)
  write_file("same", "页 頁\n两 兩\n萬 万\n")
  run_command("master store --notices known --equivalents same {options}")
}

test "a notice is skipped whatever number it has" with scenarios {
  with_tool(() => {
    store = chapter("free 第1节", [snow, letter, ferry, "本章字数：109"])
      + chapter("free 第2节", [monk, coins, "本章字数：71"])
      + chapter("paid 第3节", [face, tower, "本章字数：000000000000000000000066"])

    expect check_notices(store, word_count) == CommandResult {
      exit_code: 0,
      stdout: """
        Master: 3 chapters, 246 characters: 246 present, 0 altered, 0 missing
        Store: 3 chapters, 246 characters, 3 notices skipped
        Findings: none

        Store chapters
          #1 第1节 (free)
            master 2:3-5:38 from #1 第一章 (free) to #2 第二章 (free): 109 characters
          #2 第2节 (free)
            master 6:3-7:36 in #2 第二章 (free): 71 characters
          #3 第3节 (paid)
            master 9:3-10:36 in #3 第三章 (paid): 66 characters

        Master chapters
          #1 第一章 (free): 73 present, 0 altered, 0 missing
          #2 第二章 (free): 107 present, 0 altered, 0 missing
          #3 第三章 (paid): 66 present, 0 altered, 0 missing

        """,
    }

    expect check_notices(store, word_count, "--json").stdout.contains(`"notices_skipped":3,`)
  })
}

test "numbers can be anywhere in a notice, however they're spelled or spaced" with scenarios {
  with_tool(() => {
    store = chapter("free 第1节", ["更新时间：2027-01-09 12:00", snow, "第一页/共十二页"])
      + "{letter}第２頁 / 共 1\u{200b}2 頁\n{plea}\n{ferry}{monk}{coins}"
      + chapter("paid 第2节", ["更新时间：二〇二七-1-9", "8:05", face, "兩萬3千人正在阅读", tower])

    known = [plea, `第{n}页/共{n}页`, `更新时间：{n}-{n}-{n} {n}:{n}`, `{n}人正在阅读`]
    result = check_notices(store, known.join("\n"))
    expect result.exit_code == 0
    expect result.stdout.contains("Store: 2 chapters, 246 characters, 6 notices skipped\n")
  })
}

fn with_word_counts(first: Str) -> Text {
  chapter("free 第1节", [snow, letter, "本章字数：{first}"])
    + chapter("free 第2节", [ferry, monk, coins, "本章字数：3,021"])
    + chapter("paid 第3节", [face, tower, "本章字数：66"])
}

test "a number needs a digit, and has no comma" with scenarios {
  with_tool(() => {
    result = check_notices(with_word_counts("未知"), word_count)
    expect result.exit_code == 1
    expect result.stdout.contains("""
      Store: 3 chapters, 257 characters, 2 notices skipped
      Findings: 2 added

      ADDED 7 characters: store text that isn't in the master
        store  4:1-4:7 in #1 第1节 (free)
               出是谁写的。⟦本章字数：未知⟧渡口的老船家

      ADDED 4 characters: store text that isn't in the master
        store  9:7-9:10 in #2 第2节 (free)
               经全都灭了。⟦,021⟧船到江心，和
      """)
  })
}

test "the notice that covers the most of the store's text wins" with scenarios {
  with_tool(() => {
    known = ["本章字数：123456", word_count, `本章字数：{n},{n}`].join("\n")
    store = with_word_counts("12345678")
    result = check_notices(store, known)
    expect result.exit_code == 0 and result.stdout.contains("246 characters, 3 notices skipped\n")

    // Beside lost text, the master can't settle where a notice ends.
    expect check_notices(store.replace(ferry.trim(), "").replace(coins.trim(), ""), known).stdout
      .contains("176 characters, 3 notices skipped\nFindings: 2 missing\n")
  })
}

test "other braces are ordinary wording" with scenarios {
  with_tool(() => {
    store = chapter("free 第1节", [snow, `广告位{N}`, letter, "广告位7", ferry])
      + `{}推荐{25}`
      + "\n{monk}{coins}"
      + chapter("paid 第2节", [face, tower])

    result = check_notices(store, `广告位{N}` + "\n" + `{}推荐{{n}}`)
    expect result.exit_code == 1 and result.stdout.contains("⟦广告位7⟧")
    expect result.stdout.contains("250 characters, 2 notices skipped\nFindings: 1 added\n")
  })
}

test "findings beside a notice with a number keep their positions" with scenarios {
  with_tool(() => {
    store = chapter("free 第1节", [snow, letter, ferry, monk])
      + chapter("free 第2节", ["（第12页）{five_coins}", "（第13页）{face}"])
      + chapter("paid 第3节", [tower])

    stdout = check_notices(store, `（第{n}页）`).stdout
    expect stdout.contains("246 characters, 2 notices skipped\nFindings: 1 exposed, 1 altered\n")
    expect stdout.contains("store  8:7-8:38 in #2") and stdout.contains("store  7:13-7:13 in #2")
  })
}

test "an entry leaves out a notice with a number" with scenarios {
  with_tool(() => {
    store = chapter("free 第1节", [snow, letter, "本章字数：73", "下载客户端"])
      + chapter("free 第2节", [ferry, monk, coins, "本章字数：107"])
      + chapter("paid 第3节", [face, tower])

    expect check_notices(store, word_count, "--entries") == CommandResult {
      exit_code: 1,
      stdout: "added [黑，把那封没有署名的信翻来覆去看了七遍，还是猜不出是谁写的。] [] [下载客户端]\n",
    }
  })
}

test "a notice with nothing but numbers is refused" with scenarios {
  with_tool(() => {
    line = each(`{n}`, ` {n} {n}`, "\{n}\u{200b}")
    expect check_notices(first_chapters, "{word_count}\n\n{line}\n")
      == refusal(`known:3: a notice needs some wording besides {n}`)
  })
}
