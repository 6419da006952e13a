// Text for tests.

fn characters(first: Int, start: Int, end: Int) -> Text {
  List
    .filled_by(
      end - start,
      at => "{Char.of(u32(first + start + at)) else panic("not a character")}",
    )
    .join("")
}

// A part of the master's story. No character is used twice unless a test repeats it, so nothing
// matches by chance.
pub fn story(start: Int, end: Int) -> Text { characters(0x4e00, start, end) }

// Text that isn't in the story.
pub fn foreign(size: Int) -> Text { characters(0x8000, 0, size) }

// A part of the story with every third character changed, so that no four in a row are left.
pub fn reworded(start: Int, end: Int) -> Text {
  var text = ""
  for at in start..end {
    text.add(if (at - start) % 3 == 0 { "改" } else { story(at, at + 1) })
  }

  text
}

pub fn free(text: Str) -> Text { "@chapter free\n{text}\n" }

pub fn paid(text: Str) -> Text { "@chapter paid\n{text}\n" }

// Lines of real prose, each with its line ending. These have 32, 41, 15, 14, 36 and 37 characters.
pub const snow = "雪下了三天三夜，沈青背着师父留下的旧剑，独自走出了白鹿山的山门。\n"

pub const letter =
  "她在山脚的茶棚里坐到天黑，把那封没有署名的信翻来覆去看了七遍，还是猜不出是谁写的。\n"

pub const question = "“姑娘，这么晚了还要过江吗？”\n"
pub const answer = "“我有急事，多少钱都可以。”\n"
pub const ferry = "渡口的老船家说，江面封冻以前，只剩最后一班船肯往南边去了，要走就得趁早。\n"
pub const monk = "船舱里已经坐了一个戴斗笠的和尚，膝上横着一根铁杖，从头到尾没有抬过一次眼。\n"

// These have 34, 32, 34 and 31 characters.
pub const coins = "沈青把仅有的三枚铜钱放在船头，回头望了一眼，山上的灯火已经全都灭了。\n"
pub const face = "船到江心，和尚忽然摘下斗笠，露出一张她以为这辈子再也见不到的脸。\n"
pub const tower = "“信是我写的。”他说，“你师父没有死，他就关在金陵城外的那座塔里。”\n"
pub const dawn = "天亮的时候，南岸的城门已经开了，卖炭的车一辆接着一辆往城里赶。\n"

// Other versions of `ferry` and `coins`, with 29 and 33 characters.
pub const last_boat = "渡口的老船家说，江面封冻以前，只剩最后一班船肯往南边去了。\n"
pub const lamps = "她把仅有的三枚铜钱放在船头，回头望了一眼，山上的灯火已经全都灭了。\n"

// More of the story, for whole reports.
pub const prologue = "这个故事发生在大梁末年，那时候江湖上还有人记得白鹿山的名号。\n"
pub const wharf = "天亮时分，两人在瓜洲上了岸，码头上贴满了捉拿白鹿山弟子的告示。\n"
pub const guards = "守城的兵丁挨个盘问过往行人，轮到她时，只朝背上那把剑多看了两眼，便挥手放行。\n"
pub const inn = "那一夜，黑衣人杀进了镇东的客栈，掌柜和伙计都躲在柜台底下不敢出声。\n"
pub const alley = "沈青从后窗翻出去，看见巷口的青石板上有一摊血，还没有被雪盖住。\n"
pub const warning = "和尚说，这些人杀过朝廷的命官，身上带着三道海捕文书，千万不要招惹。\n"
pub const sleeve = "她低头看了看袖口，不知什么时候也沾上了血，怎么擦都擦不干净。\n"
pub const threat = "更夫敲过四更，领头的那个才放话，说天亮以前要杀光整条街的活口。\n"

// These are only in earlier editions, and have 33 characters each.
pub const torches = "对岸火把连成长龙，官兵早已布下罗网，单等这条小舟靠岸便要拿人问罪！\n"
pub const shadows = "水底猛然窜起九条黑影，刀光过处桅杆齐腰折断，满舱乘客顿时乱作一团！\n"

// Lines that recur. These have 14, 5 and 33 characters.
pub const stock_line = "众人面面相觑，谁也没有说话。\n"
pub const the_end = "（本章完）\n"
pub const schedule = "本书每日两更，中午十二点和晚上八点准时发布，喜欢的朋友请收藏推荐。\n"

// Returns a status panel of 128 characters.
pub fn panel(level: Str) -> Text {
  "【境界：炼气{level}层】【功法：白鹿心经，已练到小成，每日可以运转九个周天】"
    + "【兵器：师父留下的旧剑，剑身有缺口，尚未认主】【身法：踏雪无痕，刚刚入门，不能持久】"
    + "【随身物品：干粮半袋，碎银少许，没有署名的信一封】"
    + "【当前任务：赶在江面封冻以前渡江，找到写信的那个人】\n"
}

// A notice with a number.
pub const word_count = `本章字数：{n}`
