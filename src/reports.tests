// Checks whole reports word for word, by running the real main on a simulated machine.
import server/scenarios { CommandResult, run_command, write_file }
import ./main
import ./samples { dawn, face, ferry, monk, panel, question, snow, tower }

// Returns an untitled chapter of these lines, with no blank line after it.
fn chapter(access: Str, lines: [Str]) -> Text { "@chapter {access}\n" + lines.join("") }

// Runs a test's commands on a machine that has these two books.
fn with_books(master: Str, store: Str, scene: fn()) {
  scenarios.run(main.main, autostart: false, () => {
    write_file("master.txt", master)
    write_file("store.txt", store)
    scene()
  })
}

fn expect_report(report: Str, options: Str = "") {
  expect run_command("master.txt store.txt {options}")
    == CommandResult { exit_code: 1, stdout: report }
}

const two_chapters = chapter("free", [snow, ferry]) + chapter("paid", [face])

test "an announcement that ends with the last chapter's stock phrase is only added" with scenarios {
  before = chapter("free", [snow, ferry])
    + chapter("paid", [face, "她拔剑在手，众人面面相觑，谁也没有说话，只听得见水声。\n"])
  announcement = chapter("free", ["今日请假一天，编辑部里众人面面相觑，谁也没有说话\n"])
  after = chapter("paid", [tower, dawn])
  with_books(before + after, before + announcement + after, () => {
    expect_report("""
      Master: 3 chapters, 192 characters: 192 present, 0 altered, 0 missing
      Store: 4 chapters, 216 characters, 0 notices skipped
      Findings: 1 added

      ADDED 24 characters: store text that isn't in the master
        store  8:1-8:24 in #3 (free)
               听得见水声。⟦今日请假一天，编辑部里众人面面相觑，谁也没有说话⟧“信是我写的

      Store chapters
        #1 (free)
          master 2:1-3:36 in #1 (free): 68 characters
        #2 (paid)
          master 5:1-6:27 in #2 (paid): 59 characters
        #3 (free)
          nothing from the master
        #4 (paid)
          master 8:1-9:31 in #3 (paid): 65 characters

      Master chapters
        #1 (free): 68 present, 0 altered, 0 missing
        #2 (paid): 59 present, 0 altered, 0 missing
        #3 (paid): 65 present, 0 altered, 0 missing

      """)
  })
}

test "a panel that opens the book is altered, though a paid one reads that way" with scenarios {
  master = chapter("free", [panel("三"), snow, ferry]) + chapter("paid", [face, panel("四"), dawn])
  with_books(master, chapter("free", [panel("四"), snow, ferry]), () => {
    expect_report("""
      Master: 2 chapters, 387 characters: 195 present, 1 altered, 191 missing
      Store: 1 chapter, 196 characters, 0 notices skipped
      Findings: 1 missing, 1 altered

      MISSING 191 characters: master text that the store doesn't have
        master 6:1-8:31 in #2 (paid)
               走就得趁早。⟦船到江心，和尚忽然摘下斗笠，露出一张她以 ⋯ 已经开了，卖炭的车一辆接着一辆往城里赶。⟧
        store  after 4:36 in #1 (free)
               走就得趁早。⟦⟧

      ALTERED 1 character: the store words this differently
        master 2:7-2:7 in #1 (free)
               【境界：炼气⟦三⟧层】【功法：
        store  2:7-2:7 in #1 (free)
               【境界：炼气⟦四⟧层】【功法：

      Store chapters
        #1 (free)
          master 2:1-4:36 in #1 (free): 196 characters

      Master chapters
        #1 (free): 195 present, 1 altered, 0 missing
        #2 (paid): 0 present, 0 altered, 191 missing

      """)
  })
}

test "a paid panel in a free one's place is exposed if the store has both" with scenarios {
  master = chapter("free", [snow, panel("三"), ferry]) + chapter("paid", [face, panel("四"), dawn])
  store = chapter("free", [snow, panel("四"), panel("三"), ferry]) + chapter("paid", [face, dawn])
  with_books(master, store, () => {
    expect_report("""
      Master: 2 chapters, 387 characters: 387 present, 0 altered, 0 missing
      Store: 2 chapters, 387 characters, 0 notices skipped
      Findings: 1 exposed, 1 misplaced

      EXPOSED 128 characters: paid text that the store gives away
        master 7:1-7:128 in #2 (paid)
               见不到的脸。⟦【境界：炼气四层】【功法：白鹿心经，已练 ⋯ 赶在江面封冻以前渡江，找到写信的那个人】⟧天亮的时候，
        store  3:1-3:128 in #1 (free)
               鹿山的山门。⟦【境界：炼气四层】【功法：白鹿心经，已练 ⋯ 赶在江面封冻以前渡江，找到写信的那个人】⟧【境界：炼气

      MISPLACED 128 characters: this passage is out of order
        master 7:1-7:128 in #2 (paid)
               见不到的脸。⟦【境界：炼气四层】【功法：白鹿心经，已练 ⋯ 赶在江面封冻以前渡江，找到写信的那个人】⟧天亮的时候，
        store  3:1-3:128 in #1 (free)
               鹿山的山门。⟦【境界：炼气四层】【功法：白鹿心经，已练 ⋯ 赶在江面封冻以前渡江，找到写信的那个人】⟧【境界：炼气

      Store chapters
        #1 (free)
          master 2:1-2:32 in #1 (free): 32 characters
          master 7:1-7:128 in #2 (paid): 128 characters
          master 3:1-4:36 in #1 (free): 164 characters
        #2 (paid)
          master 6:1-6:32 in #2 (paid): 32 characters
          master 8:1-8:31 in #2 (paid): 31 characters

      Master chapters
        #1 (free): 196 present, 0 altered, 0 missing
        #2 (paid): 191 present, 0 altered, 0 missing

      """)
  })
}

test "a repeat starts at its short first line, though the next line is dropped" with scenarios {
  (first, last) = (chapter("free", [snow]), chapter("free", [face, tower, dawn]))
  whole = chapter("free", ["“船家！”\n", question, ferry, monk])
  posted = whole.replace(question, "")
  with_books(first + whole + last, first + posted + last + posted, () => {
    expect_report("""
      Master: 3 chapters, 222 characters: 207 present, 0 altered, 15 missing
      Store: 4 chapters, 285 characters, 0 notices skipped
      Findings: 1 missing, 1 repeated

      MISSING 15 characters: master text that the store doesn't have
        master 5:1-5:15 in #2 (free)
               。 “船家！”⟦“姑娘，这么晚了还要过江吗？”⟧渡口的老船家
        store  after 4:5 in #2 (free)
               。 “船家！”⟦⟧渡口的老船家

      REPEATED 93 characters: the store also has this passage somewhere else
        master 4:1-7:37 in #2 (free)
               鹿山的山门。⟦“船家！” “姑娘，这么晚了还要过江吗？” ⋯ 上横着一根铁杖，从头到尾没有抬过一次眼。⟧船到江心，和
        store  12:1-14:37 in #4 (free)
               辆往城里赶。⟦“船家！” 渡口的老船家说，江面封冻以前， ⋯ 上横着一根铁杖，从头到尾没有抬过一次眼。⟧

      Store chapters
        #1 (free)
          master 2:1-2:32 in #1 (free): 32 characters
        #2 (free)
          master 4:1-7:37 in #2 (free): 93 characters
        #3 (free)
          master 9:1-11:31 in #3 (free): 97 characters
        #4 (free)
          master 4:1-7:37 in #2 (free): 93 characters

      Master chapters
        #1 (free): 32 present, 0 altered, 0 missing
        #2 (free): 78 present, 0 altered, 15 missing
        #3 (free): 97 present, 0 altered, 0 missing

      """)
  })
}

test "an edition's order and ending are both outdated" with scenarios {
  (first, second, third) =
    (chapter("free", [snow]), chapter("free", [ferry, monk]), chapter("free", [face]))
  edition = first + third + second
  with_books(first + second + third + chapter("paid", [tower, dawn]), edition, () => {
    write_file("earlier.txt", edition)
    expect_report(
      """
        Master: 4 chapters, 202 characters: 137 present, 0 altered, 65 missing
        Store: 3 chapters, 137 characters, 0 notices skipped
        Findings: 1 missing (1 outdated), 1 misplaced (1 outdated)

        MISSING 65 characters: master text that the store doesn't have
          outdated: the store follows an earlier edition here
          master 9:1-10:31 in #4 (paid)
                 见不到的脸。⟦“信是我写的。”他说，“你师父没有死，他 ⋯ 已经开了，卖炭的车一辆接着一辆往城里赶。⟧
          store  after 4:32 in #2 (free)
                 见不到的脸。⟦⟧渡口的老船家

        MISPLACED 32 characters: this passage is out of order
          outdated: the store follows an earlier edition here
          master 7:1-7:32 in #3 (free)
                 抬过一次眼。⟦船到江心，和尚忽然摘下斗笠，露出一张她以为这辈子再也见不到的脸。⟧“信是我写的
          store  4:1-4:32 in #2 (free)
                 鹿山的山门。⟦船到江心，和尚忽然摘下斗笠，露出一张她以为这辈子再也见不到的脸。⟧渡口的老船家

        Store chapters
          #1 (free)
            master 2:1-2:32 in #1 (free): 32 characters
          #2 (free)
            master 7:1-7:32 in #3 (free): 32 characters
          #3 (free)
            master 4:1-5:37 in #2 (free): 73 characters

        Master chapters
          #1 (free): 32 present, 0 altered, 0 missing
          #2 (free): 73 present, 0 altered, 0 missing
          #3 (free): 32 present, 0 altered, 0 missing
          #4 (paid): 0 present, 0 altered, 65 missing

        """,
      "--earlier earlier.txt",
    )
  })
}

test "a paywall that comes early in mid-sentence locks just the rest of it" with scenarios {
  (start, rest) = (ferry.cut_text("，要走").0, "，要走就得趁早。\n")
  indent = "\u{3000}\u{3000}"
  store = chapter("free 上", [indent, snow, "\n", indent, start, "\n"])
    + chapter("paid 下", [indent, rest, indent, face])
  report = [
    `{"totals":{"present":100,"altered":0,"missing":0},`,
    `"notices_skipped":0,"findings":[{"kind":"locked","outdated":false,"master":{"first":{"chapter":1,"line":3,"column":29},`,
    `"last":{"chapter":1,"line":3,"column":36},"characters":8},`,
    `"master_text":"，要走就得趁早。","store":{"first":{"chapter":2,"line":6,"column":3},`,
    `"last":{"chapter":2,"line":6,"column":10},"characters":8},"store_text":"，要走就得趁早。"}],`,
    `"store_chapters":[{"chapter":1,"title":"上","access":"free","master":[{"first":{"chapter":1,"line":2,"column":1},`,
    `"last":{"chapter":1,"line":3,"column":28},"characters":60}]},`,
    `{"chapter":2,"title":"下","access":"paid","master":[{"first":{"chapter":1,"line":3,"column":29},`,
    `"last":{"chapter":2,"line":5,"column":32},"characters":40}]}],`,
    `"master_chapters":[{"chapter":1,"title":"","access":"free","totals":{"present":68,"altered":0,"missing":0}},`,
    `{"chapter":2,"title":"","access":"paid","totals":{"present":32,"altered":0,"missing":0}}],`,
    `"ledger":[{"status":"present","master":{"first":{"chapter":1,"line":2,"column":1},`,
    `"last":{"chapter":2,"line":5,"column":32},"characters":100}}]}`,
  ]

  with_books(two_chapters, store.replace("\n", "\r\n"), () => {
    expect_report(report.join("") + "\n", "--json")
  })
}

test "an empty export is reported as one loss, with no place in the store" with scenarios {
  with_books(two_chapters, "", () => {
    expect_report("""
      Master: 2 chapters, 100 characters: 0 present, 0 altered, 100 missing
      Store: 0 chapters, 0 characters, 0 notices skipped
      Findings: 1 missing

      MISSING 100 characters: master text that the store doesn't have
        master 2:1-5:32 from #1 (free) to #2 (paid)
               ⟦雪下了三天三夜，沈青背着师父留下的旧剑， ⋯ 笠，露出一张她以为这辈子再也见不到的脸。⟧

      Store chapters

      Master chapters
        #1 (free): 0 present, 0 altered, 68 missing
        #2 (paid): 0 present, 0 altered, 32 missing

      """)
  })
}

test "a heading that's neither free nor paid is refused at its line" with scenarios {
  with_books(two_chapters, two_chapters.replace("paid", "vip 第二章"), () => {
    expect run_command("master.txt store.txt") == CommandResult {
      exit_code: 2,
      stderr: "storecheck: store.txt:4: expected @chapter, then free or paid, and then any title\n",
    }
  })
}
