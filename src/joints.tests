import ./survey

fn joints_of(lines: Str) -> Joints { Joints.of(survey.parse("width 10\n{lines}")) }

fn first(line: Size) -> LineEnd { LineEnd { line, is_last: false } }
fn last(line: Size) -> LineEnd { LineEnd { line, is_last: true } }

test "two ends within snap of each other are partners, and three aren't" {
  pair = "line 0,0 50,0\nline 50.3,0 50,50"
  expect joints_of(pair).partner(last(0)) == first(1)
  expect joints_of(pair).partner(first(0)) is none
  expect joints_of("{pair}\nline 50,-0.3 50,-50").partner(last(0)) is none
}

test "two ends at the very same point are joined only to each other, though they snap with others" {
  joints = joints_of("line 0,0 50,0\nline 50,0 90,0\nline 50,0.3 50,50")
  expect joints.partner(last(0)) == first(1) and joints.partner(first(2)) is none
  expect joints.cluster_of(first(2)) == joints.cluster_of(last(0))
}

test "the lines on either side of one that has vanished are at one joint" {
  var joints = joints_of("line 0,0 50,0\nline 50,0 51,0\nline 51,0 90,0")
  expect joints.joint_of(last(0)) != joints.joint_of(first(2))
  joints.join_across(1)
  expect joints.joint_of(last(0)) == joints.joint_of(first(2))
}
