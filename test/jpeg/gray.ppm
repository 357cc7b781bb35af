P6
37 21
255
   ###%%%'''))),,,///111333666888===SSSCCCbbbCCCbbbQQQgggVVVRRR¥¥¥„„„———‘‘‘ÆÆÆ‡‡‡IIIRRRÄÄÄ©©©   ###&&&(((***,,,///222444666999;;;[[[FFF```FFFdddJJJeeeOOO‚‚‚’’’ZZZ………rrreeettt½½½¦¦¦“““•••   """$$$'''***,,,...000333666888:::===???@@@___GGGfffLLLkkkSSSrrrtttÂÂÂhhh@@@‰‰‰”””ÇÇÇŒŒŒ^^^TTTRRRTTT   ###&&&(((***---///111444666999;;;>>>@@@CCCgggGGGdddLLLmmmUUUqqqRRR‘‘‘ppp———OOOEEEˆˆˆyyy???ooo___^^^bbb|||!!!###&&&(((***---000222444666999;;;>>>@@@CCCEEECCCgggPPPmmmQQQnnnWWW{{{ÇÇÇpppOOO•••iiihhhMMM¶¶¶¡¡¡¥¥¥­­­¹¹¹YYY$$$&&&)))+++---000333555777999<<<???AAACCCFFFHHHjjjPPPmmmSSSqqqWWWuuuZZZooo“““XXXXXX¼¼¼}}}|||llljjjjjj{{{ººº(((***---///111444777999;;;===@@@CCCEEEGGGJJJLLLOOOiiiTTTsssZZZyyyddd}}}KKKEEE“““hhh€€€jjjPPPGGGOOOccc………uuu‰‰‰+++---000222555777:::<<<>>>@@@CCCFFFHHHJJJMMMOOOmmm[[[rrrXXX{{{aaawwweeeŽŽŽŽŽŽDDD±±±ŽŽŽŽŽŽ‰‰‰”””‡‡‡§§§EEEvvv„„„---///222444666999<<<>>>AAACCCFFFHHHJJJMMMPPPRRRVVVmmm\\\{{{\\\{{{kkk©©©~~~PPP~~~RRR]]]^^^mmmDDDkkk˜˜˜@@@UUU000222555777999<<<???AAADDDFFFIIIKKKMMMPPPSSSUUUttt___zzz```}}}ccc~~~iiiAAA³³³~~~………“““xxx’’’ÇÇÇvvvggg«««rrr444666999;;;===@@@CCCEEEHHHJJJMMMOOOQQQTTTWWWYYYZZZxxxaaafff………mmmŒŒŒXXX>>>ÎÎÎÊÊÊFFFbbbNNN„„„±±±iii„„„NNN777999<<<???AAACCCFFFHHHKKKMMMPPPSSSUUUWWWZZZ\\\aaa~~~fff†††nnn‹‹‹kkkrrrXXXEEEBBBWWWyyy€€€ÁÁÁrrrsssÅÅÅRRR«««:::<<<???AAACCCFFFIIIKKKNNNPPPSSSUUUWWWZZZ]]]___]]]jjj‡‡‡jjj‡‡‡ppp”””xxx™™™———‰‰‰¦¦¦ÚÚÚ{{{ddd¥¥¥ooo]]]–––===???BBBDDDFFFIIILLLNNNQQQSSSVVVXXXZZZ]]]```bbb„„„iii‡‡‡mmm‹‹‹qqqŽŽŽtttÈÈÈ¹¹¹ÐÐÐSSS{{{___‹‹‹YYYjjj¸¸¸SSS¹¹¹qqqAAACCCFFFHHHJJJMMMPPPRRRUUUWWWZZZ\\\^^^aaadddfffiii‚‚‚mmmŒŒŒsss’’’}}}–––YYYoooŒŒŒ```   ÇÇÇ‚‚‚OOOrrr[[[———NNNDDDFFFIIIKKKNNNPPPSSSUUUXXXZZZ]]]___bbbdddgggiii‡‡‡uuu‹‹‹qqq”””zzz‘‘‘QQQ\\\ŽŽŽ¥¥¥TTT[[[•••www………~~~©©©cccjjjGGGIIILLLNNNPPPSSSVVVXXX[[[]]]```bbbdddgggjjjlllsssˆˆˆttt–––uuu———ƒƒƒ˜˜˜ŒŒŒÊÊÊhhhuuu¸¸¸œœœEEEÀÀÀ~~~‰‰‰444IIIKKKNNNQQQSSSUUUXXXZZZ]]]___bbbeeegggiiilllnnn‰‰‰www˜˜˜xxx˜˜˜xxx™™™‡‡‡§§§ÔÔÔ|||€€€ÍÍÍFFFžžžQQQÄÄÄ‚‚‚GGG²²²MMMOOORRRTTTWWWYYY\\\^^^aaacccfffhhhkkkmmmppprrrxxx˜˜˜nnn›››}}}©©©€€€ŸŸŸ777ÆÆÆBBB¬¬¬IIIÇÇÇˆˆˆKKKŸŸŸ–––QQQSSSVVVXXXZZZ]]]```bbbeeegggjjjlllnnnqqqtttvvv}}}   ‚‚‚£££}}}zzzºººœœœƒƒƒÀÀÀkkkqqqÁÁÁŽŽŽˆˆˆtttSSSUUUXXX[[[]]]___bbbdddgggiiillloooqqqsssvvvxxx}}}£££›››‰‰‰¥¥¥¨¨¨fffŸŸŸuuuvvvsssžžžSSSPPPªªª†††kkkSSS@@@