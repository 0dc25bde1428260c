expect paragraph(["one", none, "two\nthree\n", "four"]) == "one\ntwo\nthree\nfour\n"
expect paragraphs(["one\n", none, "two", none]) == "one\n\ntwo\n"

expect bar(0, 7) == "░░░░░░░░░░░░░░░░░░░░"
expect bar(1, 3) == "███████░░░░░░░░░░░░░"
expect bar(7, 7) == "████████████████████"
expect bar(0, 0) == "-"

expect mean(2, 3) == "0.7"
expect mean(24_999, 25) == "1,000.0"
expect mean(0, 0) == "-"

expect counted(1, "slot") == "1 slot"
expect counted(1200, "slot") == "1,200 slots"
