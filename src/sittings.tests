// Whole sittings. Each line after "> " is typed, and what follows it is the reply.
import ./game { Game, NightNumber }
import ./replies

fn play(night: NightNumber, transcript: Str) {
  var game = Game.new(night)
  for turn in "\n{transcript}".split_text("\n> ").list()[1..] {
    (line, some(reply)) = turn.cut('\n') else panic("each line has a reply")
    expect replies.answer(edit game, line) == :say(reply)
  }
}

test "hints fill a bag of mine, and then add one" {
  play(1, """
    > check
    Your plan can still win, with 2 bags in all.
    > bag 1 a l c
    Bag A: 1 from Ashby by Lark to Crewe
    > hint
    Bag A should hold more.
    Ask again for its letters.
    > check
    Your plan can still win, with 2 bags in all.
    > hint
    The postmaster would say: put 2 in A
    > put 2 in A
    Bag A: 1 2 from Ashby by Lark to Crewe
    > hint
    The postmaster has a bag from Brook that holds just 3.
    Ask again for its trains.
    > hint
    The postmaster would say: bag 3 from Brook by Owl to Ashby
    > hint
    The postmaster would say: bag 3 from Brook by Owl to Ashby
    > bag 3 b o a
    Bag B: 3 from Brook by Owl to Ashby
    > check
    Your plan needs no help. Type "run".
    > hint
    Your plan needs no help. Type "run".
    """)
}

test "hints scrap a bag, and then lead on from the rest" {
  play(4, """
    > bag 1 b l a
    Bag A: 1 from Brook by Lark to Ashby
    > bag 2 b m c
    Bag B: 2 from Brook by Meteor to Crewe
    > bag 3 b m d
    Bag C: 3 from Brook by Meteor to Derby
    > check
    Your plan has gone wrong. The postmaster would scrap 1 bag.
    > hint
    The postmaster would say: scrap C
    > scrap C
    Scrapped bag C.
    > hint
    Bag A should hold more.
    Ask again for its letters.
    > hint
    The postmaster would say: put 3 in A
    > put 3 in A
    Bag A: 1 3 from Brook by Lark to Ashby
    > hint
    The postmaster has a bag from Ashby that holds just 3.
    Ask again for its trains.
    > hint
    The postmaster would say: bag 3 from Ashby by Meteor to Derby
    > bag 3 a m d
    Bag D: 3 from Ashby by Meteor to Derby
    > run
    Letter 1, Brook to Ashby by 22:30: on time
      22:00 Brook, in bag A on the Lark
      22:20 Ashby, delivered
    Letter 2, Brook to Crewe by 23:30: on time
      23:00 Brook, in bag B on the Meteor
      23:20 Crewe, delivered
    Letter 3, Brook to Derby by 23:45: on time
      22:00 Brook, in bag A on the Lark
      22:20 Ashby, sorted
      22:40 Ashby, in bag D on the Meteor
      23:40 Derby, delivered

    Every letter is on time! You used 3 bags, and the postmaster used 3.
    Type "next" for another night.
    """)
}

test "a hint finishes a plan that isn't the postmaster's" {
  play(12, """
    > bag 6 e l c r f
    Bag A: 6 from Eling by Lark to Crewe by Raven to Fleet
    > bag 2 3 d p e r g
    Bag B: 2 3 from Derby by Pilot to Eling by Raven to Goole
    > bag 5 e m c p b
    Bag C: 5 from Eling by Meteor to Crewe by Pilot to Brook
    > bag 4 e p a
    Bag D: 4 from Eling by Pilot to Ashby
    > bag 2 7 g v f
    Bag E: 2 7 from Goole by Vixen to Fleet
    > check
    Your plan can still win, with 6 bags in all.
    > hint
    The postmaster has a bag from Crewe that holds just 1.
    Ask again for its trains.
    > hint
    The postmaster would say: bag 1 from Crewe by Vixen to Eling
    > bag 1 c v e
    Bag F: 1 from Crewe by Vixen to Eling
    > check
    Your plan needs no help. Type "run".
    """)
}

test "several bags are scrapped, and then the plan can win" {
  play(5, """
    > bag 2 a l d
    Bag A: 2 from Ashby by Lark to Derby
    > bag 3 4 b l d
    Bag B: 3 4 from Brook by Lark to Derby
    > bag 2 a l b m d
    Bag C: 2 from Ashby by Lark to Brook by Meteor to Derby
    > bag 1 a l b
    Bag D: 1 from Ashby by Lark to Brook
    > check
    Your plan has gone wrong. The postmaster would scrap 2 bags.
    > hint
    The postmaster would say: scrap A D
    > scrap A Z
    There's no bag "Z" in the plan.
    > scrap d, a, D
    Scrapped bag D.
    Scrapped bag A.
    > check
    Your plan can still win, with 4 bags in all.
    > plan
    Bag B: 3 4 from Brook by Lark to Derby
    Bag C: 2 from Ashby by Lark to Brook by Meteor to Derby
    Not in any bag: 1
    """)
}

test "a win is compared with the fewest bags" {
  play(14, """
    > check
    Your plan can still win, with 6 bags in all.
    > bag 7 g l e
    Bag A: 7 from Goole by Lark to Eling
    > bag 3 d m b p e
    Bag B: 3 from Derby by Meteor to Brook by Pilot to Eling
    > bag 1 2 d o f
    Bag C: 1 2 from Derby by Owl to Fleet
    > bag 4 f o g v a
    Bag D: 4 from Fleet by Owl to Goole by Vixen to Ashby
    > bag 6 g s b
    Bag E: 6 from Goole by Swift to Brook
    > bag 1 f s a
    Bag F: 1 from Fleet by Swift to Ashby
    > bag 2 5 f v b
    Bag G: 2 5 from Fleet by Vixen to Brook
    > run
    Letter 1, Derby to Ashby by 01:15: on time
      23:10 Derby, in bag C on the Owl
      23:25 Fleet, sorted
      00:35 Fleet, in bag F on the Swift
      01:15 Ashby, delivered
    Letter 2, Derby to Brook by 02:15: on time
      23:10 Derby, in bag C on the Owl
      23:25 Fleet, sorted
      00:50 Fleet, in bag G on the Vixen
      02:05 Brook, delivered
    Letter 3, Derby to Eling by 00:15: on time
      22:05 Derby, in bag B on the Meteor
      22:55 Brook, relayed
      23:40 Brook, in bag B on the Pilot
      00:05 Eling, delivered
    Letter 4, Fleet to Ashby by 01:45: on time
      23:25 Fleet, in bag D on the Owl
      23:40 Goole, relayed
      00:25 Goole, in bag D on the Vixen
      01:40 Ashby, delivered
    Letter 5, Fleet to Brook by 02:15: on time
      00:50 Fleet, in bag G on the Vixen
      02:05 Brook, delivered
    Letter 6, Goole to Brook by 01:45: on time
      00:15 Goole, in bag E on the Swift
      01:35 Brook, delivered
    Letter 7, Goole to Eling by 22:00: on time
      21:35 Goole, in bag A on the Lark
      21:55 Eling, delivered

    Every letter is on time! You used 7 bags, and the postmaster used 6.
    Type "next" for another night.
    """)
}

test "a bag is changed, and bad changes are refused" {
  play(3, """
    > bag 1 a l b
    Bag A: 1 from Ashby by Lark to Brook
    > put 3, 2 a
    Bag A: 1 2 3 from Ashby by Lark to Brook
    > put 1 in A
    Bag A: 1 2 3 from Ashby by Lark to Brook
    > put 4 9 in A
    There's no letter 9 tonight.
    > put 4 in Z
    There's no bag "Z" in the plan.
    > put 1 to 3 in A
    Try it like this: put 2 3 in A
    > put A
    Try it like this: put 2 3 in A
    > take 2 in A
    Try it like this: take 2 from A
    > take 2 4 from A
    Letter 4 isn't in bag A.
    > take 2 from A
    Bag A: 1 3 from Ashby by Lark to Brook
    > plan
    Bag A: 1 3 from Ashby by Lark to Brook
    Not in any bag: 2 4
    > take 3 1 A
    Scrapped bag A.
    > plan
    Not in any bag: 1 2 3 4
    > check 1
    Try it like this: check
    """)
}

test "a plan that has gone wrong may yet win with a miss" {
  play(1, """
    > bag 1 a l c
    Bag A: 1 from Ashby by Lark to Crewe
    > bag 2 a l b
    Bag B: 2 from Ashby by Lark to Brook
    > bag 3 b o a
    Bag C: 3 from Brook by Owl to Ashby
    > check
    Your plan has gone wrong. The postmaster would scrap 1 bag.
    > hint
    The postmaster would say: scrap B
    > put 2 in A
    Bag A: 1 2 from Ashby by Lark to Crewe
    > check
    Your plan needs no help. Type "run".
    > run
    Letter 1, Ashby to Crewe by 23:00: on time
      22:00 Ashby, in bag A on the Lark
      22:40 Crewe, delivered
    Letter 2, Ashby to Crewe by 22:45: on time
      22:00 Ashby, in bag A on the Lark
      22:00 MISSED the Lark at Ashby (bag B):
            at 21:50 the letter was in bag A on the hook at Ashby
      22:40 Crewe, delivered
    Letter 3, Brook to Ashby by 23:30: on time
      23:10 Brook, in bag C on the Owl
      23:30 Ashby, delivered

    Every letter is on time! You used 3 bags, and the postmaster used 2.
    Type "next" for another night.
    """)
}

test "a finish may take a long route and stay sealed at an office, and its copy is scrapped" {
  play(1016, """
    > bag 4 e o h m d
    Bag A: 4 from Eling by Owl to Hythe by Meteor to Derby
    > bag 4 5 8 d p g w e v b
    Bag B: 4 5 8 from Derby by Pilot to Goole by Wraith to Eling by Vixen to Brook
    > check
    Your plan can still win, with 8 bags in all.
    > bag 4 e o h m d
    Bag C: 4 from Eling by Owl to Hythe by Meteor to Derby
    > check
    Your plan has gone wrong. The postmaster would scrap 1 bag.
    > hint
    The postmaster would say: scrap C
    """)
}

test "show and run go by a late train's times" {
  play(1, """
    > delay Lark 5
    The Lark is running 5 minutes late.
    > show
    NIGHT 1: The first bag
    The night trains never stop. They snatch a bag from a hook at one station, and
    drop it in a net at another. Try this, add a bag for letter 3, and type "run":
      bag 1 2 from Ashby by Lark to Crewe

      Ashby ------ Brook ------ Crewe

    Trains
      Lark    22:05 Ashby   22:25 Brook   22:45 Crewe
      Owl     22:50 Crewe   23:10 Brook   23:30 Ashby

    Running late
      Lark    5 minutes

    Letters
      1  Ashby to Crewe by 23:00
      2  Ashby to Crewe by 22:45
      3  Brook to Ashby by 23:30
    > bag 1 2 a l c
    Bag A: 1 2 from Ashby by Lark to Crewe
    > bag 3 b o a
    Bag B: 3 from Brook by Owl to Ashby
    > run
    Letter 1, Ashby to Crewe by 23:00: on time
      22:05 Ashby, in bag A on the Lark
      22:45 Crewe, delivered
    Letter 2, Ashby to Crewe by 22:45: on time
      22:05 Ashby, in bag A on the Lark
      22:45 Crewe, delivered
    Letter 3, Brook to Ashby by 23:30: on time
      23:10 Brook, in bag B on the Owl
      23:30 Ashby, delivered

    Every letter is on time! You used 2 bags, and the postmaster used 2.
    Type "next" for another night.
    """)
}

test "at goes by a train's latest delay" {
  play(1, """
    > bag 1 2 a l c
    Bag A: 1 2 from Ashby by Lark to Crewe
    > delay Lark 5
    The Lark is running 5 minutes late.
    > delay l 1
    The Lark is running 1 minute late.
    > at 21:50
    At 21:50
      Letter 1 is waiting at Ashby
      Letter 2 is waiting at Ashby
      Letter 3 is waiting at Brook
    > at 22:40
    At 22:40
      Letter 1 is in bag A on the Lark
      Letter 2 is in bag A on the Lark
      Letter 3 is waiting at Brook
    > at 22:41
    At 22:41
      Letter 1 is delivered, at 22:41
      Letter 2 is delivered, at 22:41
      Letter 3 is waiting at Brook
    > DELAY LA 0
    The Lark is running on time.
    > at 21:50
    At 21:50
      Letter 1 is in bag A on the hook at Ashby
      Letter 2 is in bag A on the hook at Ashby
      Letter 3 is waiting at Brook
    > at 22:40
    At 22:40
      Letter 1 is delivered, at 22:40
      Letter 2 is delivered, at 22:40
      Letter 3 is waiting at Brook
    """)
}

test "a delay lets a bag make a connection that it missed" {
  play(2, """
    > bag 1 a m c
    Bag A: 1 from Ashby by Meteor to Crewe
    > bag 2 a l b n d
    Bag B: 2 from Ashby by Lark to Brook by Nomad to Derby
    > run
    Letter 1, Ashby to Crewe by 23:15: on time
      22:25 Ashby, in bag A on the Meteor
      23:05 Crewe, delivered
    Letter 2, Ashby to Derby by 23:15: NOT DELIVERED, sealed in bag B at Brook
      22:00 Ashby, in bag B on the Lark
      22:20 Brook, relayed
      22:25 MISSED the Nomad at Brook (bag B):
            it was due on the hook at 22:15, and landed at 22:20

    On time: 1 of 2. Change the plan, and run it again.
    > delay Nomad 5
    The Nomad is running 5 minutes late.
    > plan
    Bag A: 1 from Ashby by Meteor to Crewe
    Bag B: 2 from Ashby by Lark to Brook by Nomad to Derby
    > check
    Your plan needs no help. Type "run".
    > run
    Letter 1, Ashby to Crewe by 23:15: on time
      22:25 Ashby, in bag A on the Meteor
      23:05 Crewe, delivered
    Letter 2, Ashby to Derby by 23:15: on time
      22:00 Ashby, in bag B on the Lark
      22:20 Brook, relayed
      22:30 Brook, in bag B on the Nomad
      22:50 Derby, delivered

    Every letter is on time! You used 2 bags, and the postmaster used 2.
    Type "next" for another night.
    """)
}

test "a delay makes a bag miss a connection, and the hints put it right" {
  play(5, """
    > bag 2 a l b m d
    Bag A: 2 from Ashby by Lark to Brook by Meteor to Derby
    > bag 3 4 b l d
    Bag B: 3 4 from Brook by Lark to Derby
    > bag 1 a n b
    Bag C: 1 from Ashby by Nomad to Brook
    > bag 2 3 d o c
    Bag D: 2 3 from Derby by Owl to Crewe
    > check
    Your plan needs no help. Type "run".
    > delay Lark 10
    The Lark is running 10 minutes late.
    > run
    Letter 1, Ashby to Brook by 23:00: on time
      22:30 Ashby, in bag C on the Nomad
      22:50 Brook, delivered
    Letter 2, Ashby to Crewe by 00:00: NOT DELIVERED, sealed in bag A at Brook
      22:10 Ashby, in bag A on the Lark
      22:30 Brook, relayed
      22:35 MISSED the Meteor at Brook (bag A):
            it was due on the hook at 22:25, and landed at 22:30
      23:10 MISSED the Owl at Derby (bag D):
            at 23:00 the letter was sealed in bag A at Brook
    Letter 3, Brook to Crewe by 00:00: on time
      22:30 Brook, in bag B on the Lark
      22:50 Derby, sorted
      23:10 Derby, in bag D on the Owl
      23:50 Crewe, delivered
    Letter 4, Brook to Derby by 23:00: on time
      22:30 Brook, in bag B on the Lark
      22:50 Derby, delivered

    On time: 3 of 4. Change the plan, and run it again.
    > check
    Your plan has gone wrong. The postmaster would scrap 2 bags.
    > hint
    The postmaster would say: scrap A B
    > scrap A B
    Scrapped bag A.
    Scrapped bag B.
    > hint
    The postmaster has a bag from Ashby that holds just 2.
    Ask again for its trains.
    > hint
    The postmaster would say: bag 2 from Ashby by Lark to Derby
    > bag 2 a l d
    Bag E: 2 from Ashby by Lark to Derby
    > bag 3 4 b m d
    Bag F: 3 4 from Brook by Meteor to Derby
    > run
    Letter 1, Ashby to Brook by 23:00: on time
      22:30 Ashby, in bag C on the Nomad
      22:50 Brook, delivered
    Letter 2, Ashby to Crewe by 00:00: on time
      22:10 Ashby, in bag E on the Lark
      22:50 Derby, sorted
      23:10 Derby, in bag D on the Owl
      23:50 Crewe, delivered
    Letter 3, Brook to Crewe by 00:00: on time
      22:35 Brook, in bag F on the Meteor
      22:55 Derby, sorted
      23:10 Derby, in bag D on the Owl
      23:50 Crewe, delivered
    Letter 4, Brook to Derby by 23:00: on time
      22:35 Brook, in bag F on the Meteor
      22:55 Derby, delivered

    Every letter is on time! You used 4 bags, and the postmaster used 4.
    Type "next" for another night.
    """)
}

test "several trains are late until the night starts again" {
  play(2, """
    > delay Nomad 60
    The Nomad is running 60 minutes late.
    > delay Lark 15
    The Lark is running 15 minutes late.
    > board Brook
    Trains through Brook
      22:35 Lark    from Ashby   for Crewe
      22:45 Meteor  from Ashby   for Crewe
      22:50 Owl     starts here  for Derby
      23:25 Nomad   starts here  for Derby
    > bag 1 a m c
    Bag A: 1 from Ashby by Meteor to Crewe
    > clear
    The plan is empty.
    > show
    NIGHT 2: Changing trains
    A sealed bag can change trains anywhere: add "by TRAIN to STATION" to its order.
    It goes on the hook 10 minutes before its train, so it must have landed by then.
    A station has one hook, and a hook holds one bag.

      Ashby ------ Brook ------ Crewe
                     |
                   Derby

    Trains
      Lark    22:15 Ashby   22:35 Brook   22:55 Crewe
      Meteor  22:25 Ashby   22:45 Brook   23:05 Crewe
      Nomad   23:25 Brook   23:45 Derby
      Owl     22:50 Brook   23:10 Derby

    Running late
      Lark    15 minutes
      Nomad   60 minutes

    Letters
      1  Ashby to Crewe by 23:15
      2  Ashby to Derby by 23:15
    > night 2
    NIGHT 2: Changing trains
    A sealed bag can change trains anywhere: add "by TRAIN to STATION" to its order.
    It goes on the hook 10 minutes before its train, so it must have landed by then.
    A station has one hook, and a hook holds one bag.

      Ashby ------ Brook ------ Crewe
                     |
                   Derby

    Trains
      Lark    22:00 Ashby   22:20 Brook   22:40 Crewe
      Meteor  22:25 Ashby   22:45 Brook   23:05 Crewe
      Nomad   22:25 Brook   22:45 Derby
      Owl     22:50 Brook   23:10 Derby

    Letters
      1  Ashby to Crewe by 23:15
      2  Ashby to Derby by 23:15
    > board Brook
    Trains through Brook
      22:20 Lark    from Ashby   for Crewe
      22:25 Nomad   starts here  for Derby
      22:45 Meteor  from Ashby   for Crewe
      22:50 Owl     starts here  for Derby
    """)
}

test "delay refuses a wrong form before a wrong train" {
  play(2, """
    > delay
    Try it like this: delay Owl 15
    > delay Owl
    Try it like this: delay Owl 15
    > delay 5 Owl
    Try it like this: delay Owl 15
    > delay Owl 61
    Try it like this: delay Owl 15
    > delay Owl -5
    Try it like this: delay Owl 15
    > delay Owl 2.5
    Try it like this: delay Owl 15
    > delay Owl 5 minutes
    Try it like this: delay Owl 15
    > delay Zephyr 61
    Try it like this: delay Owl 15
    > delay Zephyr 5
    There's no train called "zephyr".
    > delay Raven 5
    The Raven isn't running tonight.
    > board Brook
    Trains through Brook
      22:20 Lark    from Ashby   for Crewe
      22:25 Nomad   starts here  for Derby
      22:45 Meteor  from Ashby   for Crewe
      22:50 Owl     starts here  for Derby
    """)
}

test "a delay that changes no times leaves the hints as they were" {
  play(3, """
    > hint
    The postmaster has a bag from Ashby that holds just 1 2 3.
    Ask again for its trains.
    > hint
    The postmaster would say: bag 1 2 3 from Ashby by Lark to Brook
    > delay Lark 0
    The Lark is running on time.
    > hint
    The postmaster would say: bag 1 2 3 from Ashby by Lark to Brook
    > delay Lark 10
    The Lark is running 10 minutes late.
    > hint
    The postmaster has a bag from Ashby that holds just 1 2 3.
    Ask again for its trains.
    > hint
    The postmaster would say: bag 1 2 3 from Ashby by Lark to Brook
    > delay Lark 10
    The Lark is running 10 minutes late.
    > hint
    The postmaster would say: bag 1 2 3 from Ashby by Lark to Brook
    > delay Lark 99
    Try it like this: delay Owl 15
    > hint
    The postmaster would say: bag 1 2 3 from Ashby by Lark to Brook
    """)
}

test "a delay can save the postmaster a bag" {
  play(59, """
    > check
    Your plan can still win, with 9 bags in all.
    > delay Nomad 10
    The Nomad is running 10 minutes late.
    > check
    Your plan can still win, with 8 bags in all.
    > board Crewe
    Trains through Crewe
      21:00 Lark    starts here  for Ashby, Brook, Derby*
      22:05 Meteor  from Derby*  for Goole
      22:10 Nomad   from Goole   for Derby*, Eling
      22:30 Pilot   starts here  for Derby*, Eling, Fleet*, Hythe
      23:10 Swift   starts here  for Ashby, Brook, Derby*
      23:45 Raven   from Derby*  for Goole
      23:45 Vixen   starts here  for Derby*, Eling, Fleet*, Hythe
      00:05 Owl     from Derby*  ends here
      01:25 Wraith  from Ashby   ends here
    > delay Nomad 0
    The Nomad is running on time.
    > check
    Your plan can still win, with 9 bags in all.
    """)
}

test "delay none loses a connection that a late train had made" {
  play(2, """
    > bag 1 a m c
    Bag A: 1 from Ashby by Meteor to Crewe
    > bag 2 a l b n d
    Bag B: 2 from Ashby by Lark to Brook by Nomad to Derby
    > delay Nomad 5
    The Nomad is running 5 minutes late.
    > delay Owl 1
    The Owl is running 1 minute late.
    > check
    Your plan needs no help. Type "run".
    > delay none
    Every train is running on time.
    > check
    Your plan has gone wrong. The postmaster would scrap 1 bag.
    > run
    Letter 1, Ashby to Crewe by 23:15: on time
      22:25 Ashby, in bag A on the Meteor
      23:05 Crewe, delivered
    Letter 2, Ashby to Derby by 23:15: NOT DELIVERED, sealed in bag B at Brook
      22:00 Ashby, in bag B on the Lark
      22:20 Brook, relayed
      22:25 MISSED the Nomad at Brook (bag B):
            it was due on the hook at 22:15, and landed at 22:20

    On time: 1 of 2. Change the plan, and run it again.
    """)
}

test "delay none starts the hints afresh only if a train was late" {
  play(3, """
    > hint
    The postmaster has a bag from Ashby that holds just 1 2 3.
    Ask again for its trains.
    > delay none
    Every train is running on time.
    > hint
    The postmaster would say: bag 1 2 3 from Ashby by Lark to Brook
    > delay Lark 10
    The Lark is running 10 minutes late.
    > hint
    The postmaster has a bag from Ashby that holds just 1 2 3.
    Ask again for its trains.
    > hint
    The postmaster would say: bag 1 2 3 from Ashby by Lark to Brook
    > delay none
    Every train is running on time.
    > hint
    The postmaster has a bag from Ashby that holds just 1 2 3.
    Ask again for its trains.
    """)
}

test "delay none is the way back when each late train needs the other" {
  play(830, """
    > bag 1 a w c
    Bag A: 1 from Ashby by Wraith to Crewe
    > delay Pilot 5
    The Pilot is running 5 minutes late.
    > delay Meteor 15
    The Meteor is running 15 minutes late.
    > delay Pilot 10
    The Pilot is running 10 minutes late.
    > delay Pilot 0
    No plan could win the night with the Pilot running on time.
    Type "delay none" to put every train back on time.
    > delay Meteor 0
    No plan could win the night with the Meteor running on time.
    Type "delay none" to put every train back on time.
    > show
    NIGHT 830: The Christmas rush
    They can all be delivered, but the obvious routes get in each other's way.

      Ashby        Brook        Crewe ------ Derby
        |            |            |
      Eling ------ Fleet* ----- Goole ------ Hythe*

    Trains (* is a sorting office)
      Lark    21:25 Crewe   21:50 Goole   22:15 Fleet*  22:40 Eling   23:05 Ashby
      Meteor  22:30 Ashby   22:50 Eling   23:10 Fleet*  23:30 Brook
      Nomad   22:15 Hythe*  22:35 Goole   22:55 Crewe   23:15 Derby
      Owl     22:45 Derby   23:10 Crewe   23:35 Goole   00:00 Hythe*
      Pilot   23:05 Brook   23:25 Fleet*  23:45 Eling   00:05 Ashby
      Raven   23:30 Derby   23:55 Crewe   00:20 Goole   00:45 Hythe*
      Swift   23:35 Crewe   00:00 Goole   00:25 Fleet*  00:50 Eling   01:15 Ashby
      Vixen   23:50 Brook   00:05 Fleet*  00:20 Eling   00:35 Ashby
      Wraith  00:00 Ashby   00:25 Eling   00:50 Fleet*  01:15 Goole   01:40 Crewe

    Running late
      Meteor  15 minutes
      Pilot   10 minutes

    Letters
      1  Ashby to Crewe by 01:45
      2  Ashby to Eling by 23:45
      3  Brook to Ashby by 00:45
      4  Brook to Eling by 01:00
      5  Eling to Ashby by 00:00
      6  Eling to Fleet by 00:15
      7  Fleet to Crewe by 01:45
      8  Hythe to Crewe by 01:45
      9  Hythe to Fleet by 00:30
    > delay none
    Every train is running on time.
    > plan
    Bag A: 1 from Ashby by Wraith to Crewe
    Not in any bag: 2 3 4 5 6 7 8 9
    > show
    NIGHT 830: The Christmas rush
    They can all be delivered, but the obvious routes get in each other's way.

      Ashby        Brook        Crewe ------ Derby
        |            |            |
      Eling ------ Fleet* ----- Goole ------ Hythe*

    Trains (* is a sorting office)
      Lark    21:25 Crewe   21:50 Goole   22:15 Fleet*  22:40 Eling   23:05 Ashby
      Meteor  22:15 Ashby   22:35 Eling   22:55 Fleet*  23:15 Brook
      Nomad   22:15 Hythe*  22:35 Goole   22:55 Crewe   23:15 Derby
      Owl     22:45 Derby   23:10 Crewe   23:35 Goole   00:00 Hythe*
      Pilot   22:55 Brook   23:15 Fleet*  23:35 Eling   23:55 Ashby
      Raven   23:30 Derby   23:55 Crewe   00:20 Goole   00:45 Hythe*
      Swift   23:35 Crewe   00:00 Goole   00:25 Fleet*  00:50 Eling   01:15 Ashby
      Vixen   23:50 Brook   00:05 Fleet*  00:20 Eling   00:35 Ashby
      Wraith  00:00 Ashby   00:25 Eling   00:50 Fleet*  01:15 Goole   01:40 Crewe

    Letters
      1  Ashby to Crewe by 01:45
      2  Ashby to Eling by 23:45
      3  Brook to Ashby by 00:45
      4  Brook to Eling by 01:00
      5  Eling to Ashby by 00:00
      6  Eling to Fleet by 00:15
      7  Fleet to Crewe by 01:45
      8  Hythe to Crewe by 01:45
      9  Hythe to Fleet by 00:30
    """)
}

test "show says which train has to go back first" {
  play(10, """
    > delay Owl 5
    The Owl is running 5 minutes late.
    > delay Lark 5
    The Lark is running 5 minutes late.
    > delay Owl 0
    No plan could win the night with the Owl running on time.
    Type "delay none" to put every train back on time.
    > show
    NIGHT 10: The branch line
    They can all be delivered, but the obvious routes get in each other's way.

      Ashby ------ Brook
                     |
      Crewe* ----- Derby ------ Eling
        |
      Fleet

    Trains (* is a sorting office)
      Lark    21:15 Brook   21:40 Derby   22:05 Crewe*  22:30 Fleet
      Meteor  21:20 Ashby   21:35 Brook   21:50 Derby   22:05 Eling
      Nomad   21:35 Fleet   21:50 Crewe*  22:05 Derby   22:20 Brook
      Owl     22:40 Fleet   23:00 Crewe*  23:20 Derby   23:40 Brook
      Pilot   22:45 Ashby   23:00 Brook   23:15 Derby   23:30 Eling
      Raven   23:25 Eling   23:45 Derby   00:05 Brook   00:25 Ashby

    Running late
      Lark    5 minutes
      Owl     5 minutes

    Letters
      1  Brook to Ashby by 00:30
      2  Crewe to Ashby by 00:30
      3  Crewe to Brook by 23:45
      4  Crewe to Eling by 23:30
      5  Fleet to Ashby by 00:30
    > delay Lark 0
    The Lark is running on time.
    > show
    NIGHT 10: The branch line
    They can all be delivered, but the obvious routes get in each other's way.

      Ashby ------ Brook
                     |
      Crewe* ----- Derby ------ Eling
        |
      Fleet

    Trains (* is a sorting office)
      Lark    21:10 Brook   21:35 Derby   22:00 Crewe*  22:25 Fleet
      Meteor  21:20 Ashby   21:35 Brook   21:50 Derby   22:05 Eling
      Nomad   21:35 Fleet   21:50 Crewe*  22:05 Derby   22:20 Brook
      Owl     22:40 Fleet   23:00 Crewe*  23:20 Derby   23:40 Brook
      Pilot   22:45 Ashby   23:00 Brook   23:15 Derby   23:30 Eling
      Raven   23:25 Eling   23:45 Derby   00:05 Brook   00:25 Ashby

    Running late
      Owl     5 minutes

    Letters
      1  Brook to Ashby by 00:30
      2  Crewe to Ashby by 00:30
      3  Crewe to Brook by 23:45
      4  Crewe to Eling by 23:30
      5  Fleet to Ashby by 00:30
    > delay Owl 0
    The Owl is running on time.
    > board Derby
    Trains through Derby
      21:35 Lark    from Brook   for Crewe*, Fleet
      21:50 Meteor  from Brook   for Eling
      22:05 Nomad   from Crewe*  for Brook
      23:15 Owl     from Crewe*  for Brook
      23:15 Pilot   from Brook   for Eling
      23:45 Raven   from Eling   for Brook, Ashby
    """)
}

test "delay none has one form, and show counts one minute" {
  play(2, """
    > delay none
    Every train is running on time.
    > delay Nomad 60
    The Nomad is running 60 minutes late.
    > delay Lark 1
    The Lark is running 1 minute late.
    > delay Meteor 60
    No plan could win the night with the Meteor running 60 minutes late.
    > delay no
    Try it like this: delay Owl 15
    > delay none 0
    There's no train called "none".
    > delay none now
    Try it like this: delay Owl 15
    > delay Owl none
    Try it like this: delay Owl 15
    > show
    NIGHT 2: Changing trains
    A sealed bag can change trains anywhere: add "by TRAIN to STATION" to its order.
    It goes on the hook 10 minutes before its train, so it must have landed by then.
    A station has one hook, and a hook holds one bag.

      Ashby ------ Brook ------ Crewe
                     |
                   Derby

    Trains
      Lark    22:01 Ashby   22:21 Brook   22:41 Crewe
      Meteor  22:25 Ashby   22:45 Brook   23:05 Crewe
      Nomad   23:25 Brook   23:45 Derby
      Owl     22:50 Brook   23:10 Derby

    Running late
      Lark    1 minute
      Nomad   60 minutes

    Letters
      1  Ashby to Crewe by 23:15
      2  Ashby to Derby by 23:15
    > DELAY None
    Every train is running on time.
    > board Brook
    Trains through Brook
      22:20 Lark    from Ashby   for Crewe
      22:25 Nomad   starts here  for Derby
      22:45 Meteor  from Ashby   for Crewe
      22:50 Owl     starts here  for Derby
    """)
}

test "the postmaster mends six bags on the night with the most routes" {
  play(145944, """
    > delay Nomad 60
    The Nomad is running 60 minutes late.
    > delay Owl 20
    The Owl is running 20 minutes late.
    > delay Raven 15
    The Raven is running 15 minutes late.
    > delay Wraith 5
    The Wraith is running 5 minutes late.
    > delay Meteor 5
    The Meteor is running 5 minutes late.
    > bag 3 c v b
    Bag A: 3 from Crewe by Vixen to Brook
    > bag 2 c v b
    Bag B: 2 from Crewe by Vixen to Brook
    > bag 3 c n b
    Bag C: 3 from Crewe by Nomad to Brook
    > bag 3 b s c
    Bag D: 3 from Brook by Swift to Crewe
    > bag 7 c n b
    Bag E: 7 from Crewe by Nomad to Brook
    > bag 2 c n b
    Bag F: 2 from Crewe by Nomad to Brook
    > hint
    The postmaster would say: scrap B C D F
    """)
}

test "a night that doesn't exist is refused, and the next one starts afresh" {
  play(1, """
    > bag 1 a l c
    Bag A: 1 from Ashby by Lark to Crewe
    > delay Lark 5
    The Lark is running 5 minutes late.
    > hint
    Bag A should hold more.
    Ask again for its letters.
    > night 0
    There's no such night.
    > night x
    There's no such night.
    > night
    Try it like this: night 3
    > next 2
    Try it like this: next
    > hint
    The postmaster would say: put 2 in A
    > plan
    Bag A: 1 from Ashby by Lark to Crewe
    Not in any bag: 2 3
    > next
    NIGHT 2: Changing trains
    A sealed bag can change trains anywhere: add "by TRAIN to STATION" to its order.
    It goes on the hook 10 minutes before its train, so it must have landed by then.
    A station has one hook, and a hook holds one bag.

      Ashby ------ Brook ------ Crewe
                     |
                   Derby

    Trains
      Lark    22:00 Ashby   22:20 Brook   22:40 Crewe
      Meteor  22:25 Ashby   22:45 Brook   23:05 Crewe
      Nomad   22:25 Brook   22:45 Derby
      Owl     22:50 Brook   23:10 Derby

    Letters
      1  Ashby to Crewe by 23:15
      2  Ashby to Derby by 23:15
    > plan
    Not in any bag: 1 2
    > hint
    The postmaster has a bag from Ashby that holds just 2.
    Ask again for its trains.
    > bag 1 a m c
    Bag A: 1 from Ashby by Meteor to Crewe
    > board Ashby
    Trains through Ashby
      22:00 Lark    starts here  for Brook, Crewe
      22:25 Meteor  starts here  for Brook, Crewe
    """)
}

test "each mistake in an order has its own refusal" {
  play(3, """
    > bag 1 a l
    Give the letters, a station, a train and a drop: bag 1 2 from Ashby by Lark to Crewe
    > bag 1 to 3 a l b
    Give the letters, a station, a train and a drop: bag 1 2 from Ashby by Lark to Crewe
    > bag 1 to Brook by Lark from Ashby
    Give the letters, a station, a train and a drop: bag 1 2 from Ashby by Lark to Crewe
    > bag 5 a l b
    There's no letter 5 tonight.
    > bag 1 a l Goole
    There's no station called "goole" on tonight's map.
    > bag 1 a Zephyr b
    There's no train called "zephyr".
    > bag 1 a Swift b
    The Swift isn't running tonight.
    > bag 1 a l d
    The Lark doesn't pass Derby.
    > bag 1 b l a
    The Lark doesn't run from Brook to Ashby.
    > at 24:00
    Give a time such as 23:15 or 00:40.
    > bag 3, 1 and 3 at ASH on the Lark to Brook*
    Bag A: 1 3 from Ashby by Lark to Brook
    > plan
    Bag A: 1 3 from Ashby by Lark to Brook
    Not in any bag: 2 4
    """)
}

test "a mixed bag stays sealed where there's no sorting office" {
  play(2, """
    > bag 1 2 a l b
    Bag A: 1 2 from Ashby by Lark to Brook
    > bag 1 a l c
    Bag B: 1 from Ashby by Lark to Crewe
    > bag 2 b o d
    Bag C: 2 from Brook by Owl to Derby
    > run
    Letter 1, Ashby to Crewe by 23:15: NOT DELIVERED, sealed in bag A at Brook
      22:00 Ashby, in bag A on the Lark
      22:00 MISSED the Lark at Ashby (bag B):
            at 21:50 the letter was in bag A on the hook at Ashby
      22:20 Brook, left sealed, as there's no sorting office
    Letter 2, Ashby to Derby by 23:15: NOT DELIVERED, sealed in bag A at Brook
      22:00 Ashby, in bag A on the Lark
      22:20 Brook, left sealed, as there's no sorting office
      22:50 MISSED the Owl at Brook (bag C):
            at 22:40 the letter was sealed in bag A at Brook

    On time: 0 of 2. Change the plan, and run it again.
    > at 09:00
    At 09:00
      Letter 1 is sealed in bag A at Brook
      Letter 2 is sealed in bag A at Brook
    """)
}

test "a run tells of a late letter, a hook that's taken and a drop that's taken" {
  play(5, """
    > bag 1 a l d
    Bag A: 1 from Ashby by Lark to Derby
    > bag 4 b l d
    Bag B: 4 from Brook by Lark to Derby
    > bag 1 d o b
    Bag C: 1 from Derby by Owl to Brook
    > bag 2 a l b
    Bag D: 2 from Ashby by Lark to Brook
    > run
    Letter 1, Ashby to Brook by 23:00: LATE by 30 minutes
      22:00 Ashby, in bag A on the Lark
      22:40 Derby, sorted
      23:10 Derby, in bag C on the Owl
      23:30 Brook, delivered
    Letter 2, Ashby to Crewe by 00:00: NOT DELIVERED, waiting at Ashby
      22:00 MISSED the Lark at Ashby (bag D):
            bag A was on the hook at 21:50
    Letter 3, Brook to Crewe by 00:00: NOT DELIVERED, waiting at Brook
    Letter 4, Brook to Derby by 23:00: NOT DELIVERED, in bag B on the Lark
      22:20 Brook, in bag B on the Lark
      22:40 MISSED the drop at Derby: bag A had the net

    On time: 0 of 4. Change the plan, and run it again.
    > at 23:20
    At 23:20
      Letter 1 is in bag C on the Owl
      Letter 2 is waiting at Ashby
      Letter 3 is waiting at Brook
      Letter 4 is in bag B on the Lark
    """)
}

test "labels run on past Z, and start again only after clear" {
  copies = "ABCDEFGHIJKLMNOPQRSTUVWXYZ".char_list().map(label => {
    "> bag 1 a l c\nBag {label}: 1 from Ashby by Lark to Crewe\n"
  })

  play(
    1,
    copies.join("") + """
      > bag 3 b o a
      Bag AA: 3 from Brook by Owl to Ashby
      > hint
      The postmaster would say: scrap B C D E F G H I J K L M N O P Q R S T U V W X Y Z
      > put 2 in aa
      Bag AA: 2 3 from Brook by Owl to Ashby
      > take 2 3 from AA
      Scrapped bag AA.
      > bag 3 b o a
      Bag AB: 3 from Brook by Owl to Ashby
      > clear
      The plan is empty.
      > bag 3 b o a
      Bag A: 3 from Brook by Owl to Ashby
      """,
  )
}

test "of night 57's best finishes, the hints always lead to the same one" {
  play(57, """
    > hint
    The postmaster has a bag from Ashby that holds just 2.
    Ask again for its trains.
    > hint
    The postmaster would say: bag 2 from Ashby by Lark to Derby
    > bag 2 from Ashby by Lark to Derby
    Bag A: 2 from Ashby by Lark to Derby
    > hint
    The postmaster has a bag from Ashby that holds just 1.
    Ask again for its trains.
    > hint
    The postmaster would say: bag 1 from Ashby by Meteor to Crewe
    > bag 1 from Ashby by Meteor to Crewe
    Bag B: 1 from Ashby by Meteor to Crewe
    > hint
    The postmaster has a bag from Eling that holds just 5.
    Ask again for its trains.
    > hint
    The postmaster would say: bag 5 from Eling by Meteor to Derby
    > bag 5 from Eling by Meteor to Derby
    Bag C: 5 from Eling by Meteor to Derby
    > hint
    The postmaster has a bag from Fleet that holds just 7 9.
    Ask again for its trains.
    > hint
    The postmaster would say: bag 7 9 from Fleet by Nomad to Brook
    > bag 7 9 from Fleet by Nomad to Brook
    Bag D: 7 9 from Fleet by Nomad to Brook
    > hint
    The postmaster has a bag from Ashby that holds just 4.
    Ask again for its trains.
    > hint
    The postmaster would say: bag 4 from Ashby by Owl to Brook
    > bag 4 from Ashby by Owl to Brook
    Bag E: 4 from Ashby by Owl to Brook
    > hint
    The postmaster has a bag from Fleet that holds just 6 8.
    Ask again for its trains.
    > hint
    The postmaster would say: bag 6 8 from Fleet by Raven to Ashby
    > bag 6 8 from Fleet by Raven to Ashby
    Bag F: 6 8 from Fleet by Raven to Ashby
    > hint
    The postmaster has a bag from Brook that holds just 4 9.
    Ask again for its trains.
    > hint
    The postmaster would say: bag 4 9 from Brook by Swift to Goole
    > bag 4 9 from Brook by Swift to Goole
    Bag G: 4 9 from Brook by Swift to Goole
    > hint
    The postmaster has a bag from Ashby that holds just 3 8.
    Ask again for its trains.
    > hint
    The postmaster would say: bag 3 8 from Ashby by Swift to Eling
    > bag 3 8 from Ashby by Swift to Eling
    Bag H: 3 8 from Ashby by Swift to Eling
    > hint
    Your plan needs no help. Type "run".
    """)
}
