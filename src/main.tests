// These tests run the real main on a simulated machine.
import json
import random
import server/scenarios { CommandResult, run_command, start_command, write_file }

const opening = "雪下了三天三夜，沈青背着师父留下的旧剑，独自走出了白鹿山的山门。"
const middle = "渡口的老船家说，江面封冻以前，只剩最后一班船肯往南边去了。"
const ending = "她把仅有的三枚铜钱放在船头，回头望了一眼，山上的灯火已经全都灭了。"

// Runs a test's commands on a machine that has a master of two chapters.
fn with_tool(scene: fn()) {
  master = "@chapter free 下山\n{opening}\n{middle}\n@chapter paid 渡江\n{ending}\n"
  scenarios.run(main, autostart: false, files: [("master", master)], scene)
}

fn refusal(message: Str) -> CommandResult {
  CommandResult { exit_code: 2, stderr: "storecheck: {message}\n" }
}

test "a faithful copy exits with 0" with scenarios {
  with_tool(() => {
    result = run_command("master master")
    expect result.exit_code == 0 and result.stdout.contains("Findings: none\n")
  })
}

test "the report gives positions in the original files" with scenarios {
  with_tool(() => {
    write_file("store", "@chapter free 1\n\n\u{3000}\u{3000}{opening}\n@chapter paid 2\n{ending}\n")
    expect run_command("master store") == CommandResult {
      exit_code: 1,
      stdout: """
        Master: 2 chapters, 94 characters: 65 present, 0 altered, 29 missing
        Store: 2 chapters, 65 characters, 0 notices skipped
        Findings: 1 missing

        MISSING 29 characters: master text that the store doesn't have
          master 3:1-3:29 in #1 下山 (free)
                 鹿山的山门。⟦{middle}⟧她把仅有的三
          store  after 3:34 in #1 1 (free)
                 鹿山的山门。⟦⟧她把仅有的三

        Store chapters
          #1 1 (free)
            master 2:1-2:32 in #1 下山 (free): 32 characters
          #2 2 (paid)
            master 5:1-5:33 in #2 渡江 (paid): 33 characters

        Master chapters
          #1 下山 (free): 32 present, 0 altered, 29 missing
          #2 渡江 (paid): 33 present, 0 altered, 0 missing

        """,
    }
  })
}

test "a store's control characters don't reach the terminal" with scenarios {
  with_tool(() => {
    write_file("store", "@chapter free \u{1b}[2J\n\u{1b}[2J\n")
    stdout = run_command("master store").stdout
    expect stdout.contains("\u{fffd}[2J") and not stdout.contains("\u{1b}")
  })
}

test "input that can't be used exits with 2, and says where" with scenarios {
  with_tool(() => {
    write_file("typo", "@chapter free\n@chapter vip\n")
    write_file("empty", "@chapter free\n")
    write_file("gbk", [0xd1, 0xa9, 0xcf, 0xc2])
    write_file("words", "后 後\n软件 軟體\n")
    expect run_command("master absent") == refusal("absent: no such file or folder")
    expect run_command("master typo")
      == refusal("typo:2: expected @chapter, then free or paid, and then any title")
    expect run_command("empty master") == refusal("empty: the master has no text")
    expect run_command("master gbk") == refusal("gbk: it isn't UTF-8 text")
    expect run_command("master master --equivalents words")
      == refusal("words:2: expected one character, but found 软件")
    expect run_command("master").exit_code == 2
  })
}

test "a report that's lost exits with 3" with scenarios {
  with_tool(() => {
    process = start_command("master master")
    process.close_output()
    expect process.wait_for_exit(1m) == 3
  })
}

test "equivalents and notices are read from their files" with scenarios {
  with_tool(() => {
    traditional = (opening + middle).replace("剑", "劍")
    write_file("store", "@chapter free\n{traditional}\n求月票！\n@chapter paid\n{ending}\n")
    write_file("same", "剑 劍\n")
    write_file("known", "求月票！\n")
    result = run_command("master store --equivalents same --notices known")
    expect result.exit_code == 0
    expect result.stdout.contains("Store: 2 chapters, 94 characters, 1 notice skipped\n")
  })
}

test "earlier editions are read from their files" with scenarios {
  with_tool(() => {
    write_file(
      "old",
      "@chapter free\n{opening}{middle.replace("南", "北")}\n@chapter paid\n{ending}\n",
    )
    stdout = run_command("master old --earlier old --earlier master").stdout
    expect stdout.contains("Findings: 1 altered (1 outdated)\n")
    expect stdout.contains("  outdated: the store follows an earlier edition here\n")
  })
}

fn range(chapter: Int, line: Int, first: Int, last: Int) -> Text {
  place = `{"chapter":` + "{chapter},\"line\":{line},\"column\":"
  `{"first":` + "{place}{first}},\"last\":{place}{last}},\"characters\":{last - first + 1}}"
}

test "the JSON report has the findings, the map and the whole ledger" with scenarios {
  with_tool(() => {
    write_file("store", "@chapter free 全\n{opening}\n{ending}\n")
    result = run_command("master store --json")
    expect result.exit_code == 1

    report = json.parse(result.stdout)
    expect report.at("totals").json() == `{"present":65,"altered":0,"missing":29}`
    (exposed, missing) = (report.at("findings").item(0), report.at("findings").item(1))
    expect exposed.at("kind").text() == "exposed" and exposed.at("store_text").text() == ending
    expect exposed.at("master").json() == range(2, 5, 1, 33)
    expect exposed.at("store").json() == range(1, 3, 1, 33)
    expect missing.at("master_text").text() == middle
    expect missing.at("store_after").json() == `{"chapter":1,"line":2,"column":32}`
    expect report.at("store_chapters").item(0).at("master").item(0).at("first").json()
      == `{"chapter":1,"line":2,"column":1}`
    expect report.at("master_chapters").item(1).json()
      == `{"chapter":2,"title":"渡江","access":"paid","totals":{"present":33,"altered":0,"missing":0}}`
    expect report.at("ledger")
        .items()
        .map(entry => "{entry.at("status").text()} {entry.at("master").json()}")
      == [
        "present {range(1, 2, 1, 32)}",
        "missing {range(1, 3, 1, 29)}",
        "present {range(2, 5, 1, 33)}",
      ]
  })
}

test "two short lines that changed places are reported as out of order" with scenarios {
  (question, answer) = ("“姑娘，这么晚了还要过江吗？”", "“我有急事，多少钱都可以。”")
  ferry = "渡口的老船家说，江面封冻以前，只剩最后一班船肯往南边去了，要走就得趁早。"
  with_tool(() => {
    write_file("master", "@chapter free 第一章\n{opening}\n{question}\n{answer}\n{ferry}\n")
    write_file("store", "@chapter free 第一章\n{opening}\n{answer}\n{question}\n{ferry}\n")
    expect run_command("master store") == CommandResult {
      exit_code: 1,
      stdout: """
        Master: 1 chapter, 97 characters: 97 present, 0 altered, 0 missing
        Store: 1 chapter, 97 characters, 0 notices skipped
        Findings: 1 misplaced

        MISPLACED 14 characters: this passage is out of order
          master 4:1-4:14 in #1 第一章 (free)
                 要过江吗？”⟦“我有急事，多少钱都可以。”⟧渡口的老船家
          store  3:1-3:14 in #1 第一章 (free)
                 鹿山的山门。⟦“我有急事，多少钱都可以。”⟧“姑娘，这么

        Store chapters
          #1 第一章 (free)
            master 2:1-2:32 in #1 第一章 (free): 32 characters
            master 4:1-4:14 in #1 第一章 (free): 14 characters
            master 3:1-3:15 in #1 第一章 (free): 15 characters
            master 5:1-5:36 in #1 第一章 (free): 36 characters

        Master chapters
          #1 第一章 (free): 97 present, 0 altered, 0 missing

        """,
    }
  })
}

test "a table whose lines end in a carriage return isn't one big group" with scenarios {
  with_tool(() => {
    misprint = middle.replace("南", "北")
    write_file("store", "@chapter free\n{opening}\n{misprint}\n@chapter paid\n{ending}\n")
    write_file("same", "南 湳\r北 苝\r")
    expect run_command("master store --equivalents same").stdout.contains("Findings: 1 altered\n")
  })
}

test "a chapter after a carriage return isn't taken for its title" with scenarios {
  with_tool(() => {
    write_file("store", "@chapter free 一\r{opening}\r{middle}\r@chapter free 二\r{ending}\r")
    expect run_command("master store").stdout.contains("Findings: 1 exposed\n")
  })
}

test "a report doesn't depend on how any line of any file ends" (seed: u32) with scenarios {
  var rng = random.new(seed)
  misprint = middle.replace("南", "北")
  files: List<(Text, List<Text>)> = [
    ("master", ["@chapter free 一", opening, middle, "@chapter paid 二", ending]),
    ("old", ["@chapter free 一", opening, misprint, "@chapter paid 二", ending]),
    (
      "store",
      ["@chapter free 1", opening, "求月票", misprint, "@chapter free 2", ending, "请收藏"],
    ),
    ("same", ["// 注", "南 湳", "北 苝"]),
    ("known", ["求月票", "请收藏"]),
  ]

  command = "master store --earlier old --equivalents same --notices known"
  with_tool(() => {
    for (name, lines) in files { write_file("./{name}", lines.join("\n")) }
    expected = run_command(command)
    expect expected.stdout.contains("Findings: 1 exposed, 1 altered (1 outdated)\n")

    for (name, lines) in files {
      ended = lines.map(line => line + ["\n", "\r\n", "\r", "\r\r\n"][rng.below(4)])
      write_file("./{name}", ended.join(""))
    }

    expect run_command(command) == expected
  })
}
