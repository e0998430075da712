expect ends_sentence(each("It rose.", "“Why?”", "It rose.12", "It rose.[3]", "It rose.²", "Thus:"))
expect not ends_sentence(each("", "It rose", "by 2.5", "It rose,", "(see below)", "12"))
expect starts_lower(each("and", "“and", "(été"))
expect not starts_lower(each("", "And", "12 of", "“Été"))
expect first_word("one two") == "one" and last_word("one two") == "two" and last_word("a") == "a"
