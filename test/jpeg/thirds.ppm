P6
37 21
255
 - 0%8':,B.D2N5Q8\:^<i>kKt"aŠR“'q²Tj2s‰-S¨Ci¾H^QDZMÏ©®nˆ¥”€ŸŽzÂË¶ƒŒw]`"fižÓÙƒ¸¾Q¨¢!# 0#3(;*=/E1G5Q8T;_=a?lAn*i’T}%o°U–4u‹[qAg¼+Q¦tŠ}„š„D^¯o‰€o[žyajUpydÑÔvº½m¢¨o¤ªQ¨¢ %"'$4 '7,?.A3I5K9U<X?cAeCpErNw.m–V—+u¶]s;|’/UªNtÉf|o´Ê½’Rlj*D—†r¢‘}ÃÌ·‹”\ £.ru.ci,agoi! "#'%&*"(6$*8"/@$1B5J"8M<V!?YAd"Dg!Fr$IuUg™5Gy7m«U“Ct¹+\¡1Æb§¢’_q>—–œONTME2ˆuV«GqhcqXS[cK_gOÅ]^"!$#%&*'(,$*8'-;%2C'4E"8M$:O!?Y#A["Dg$Fi$Iu&Kw1CuUg™#Y—@v´'XDuºg¬;‹ÐØÈ•q>ONT•”šqiVphU*U“¾è³š•·ž™ª²š¶¾¦¢:;%$ '&"()-*+/'-;*0>(5F*7H%;P'=R$B\'E_%Gj'Il'Lx)NzXjœ>P‚@v´&\šGx½-^£5…Êj¯€p=¤”aXW]XW]Ä¼©…}jY„®Itž|c^|c^x€hŒ”|ÿ›œ+(!-*#---///-1<04?-9I/;K,?P.AR*F\-I_*Kj,Ml.Ox0Qz%[?u™8WWv¬%kDŠ¬0r¤I‹½N@}H:w‹˜`md¦nwXaŽ(|…sZJKn^_ºj‡ªZwU¡•.+$0-&00022215@37B0<L2>N/BS1DU-I_0Lb-Nm/Po1R{3T}Cy1g‹Vu«<[‘FŒ®,r”C…·1s¥‘ƒÀ‘ƒÀ<I@©¶­´|…´|…ÇaµÒlÀ’‚ƒ²¢£z*G«[xPœ0-&2/(22244426A59D2>N4@P2EV4GX0Lb2Nd/Po2Sr4U~6W€,b†Cy@_•_~´'mFŒ®7y«MÁ¬žÛs°HULvƒzx@IƒKTœ6Š«E™O?@vfgÍ}šu%B!ma6/%81'841:6388@;;C8@M:BO6HV8JX5Nb7Pd5So8Vr8X~:Z€Q~<iˆZƒ£@i‰V„Â<j¨LŒ¼7w§Z1SÌ£Å\ŒŽc“•z”Ñ_y¶„Ÿrª}ÎÃË}rzKvcº§­W`:3)<5+<85>:7<<D??G<DQ>FS:LZ<N\9Rf;Th9Ws<Zv<\‚>^„7dƒU‚¡AjŠ_ˆ¨?m«^ŒÊ;{«ZšÊ˜o‘qHjLN¬ÜÞ±Ëÿ-G„ToB@[.‹€ˆ¸­µMxeh“€‰3<=6,?8.?;8B>;@@HBBJ?GTAIV=O]?Q_<Ui?Xl=[w?]y?_…Aa‡^‹ª>kŠ^‡§Fo_ËGu³Y™É9y©‹b„qHj#SU PR>X•`z·r`³Î¡ynvzow©ÔÁ6aNæ™B9*D;,E>8G@:DBEGEHEIRGKTDQZFS\BXfDZhB\uE_xGa‚Ic„6lvZšCs¤`ÁFkÃcˆàMqÅq•éx<±™]Ÿ•Œ‘‡~•±šÉåÎj xS‰¢¨šlrd£¤OcdJ·±E<-G>/HA;JC=GEHJHKHLUJNWGT]IV_E[iG]kE_xHb{Jd…Lf‡]“Bx‚`ÁFv§gŒäMrÊkãQuÉàÈŒÑ¹}ØÎÅ[QHj†oNjSŸz°mH~gm_µ»­EYZ«¿À%’ŒI@1KB3LE?NGAKILNLOLPYNR[KXaMZcI_mKaoIc|LfNh‰Pj‹Bx‚[‘›Fv§e•ÆOtÌn“ëZ~Òs—ëqY‡o3”Šh^U«”¶Ò»–q§£~´LRDougMab‰žoiOB1QD3QG>SI@RLLTNNRSXTUZP[aR]cOamQcoPf}RhRk‰Tm‹jŒºXz¨n’´Txš`£ÐF‰¶ažËOŒ¹#t.#ˆŒ©Ÿ£À1`r8gy­•Yw;ˆˆpiÄž~WX¥MfRE4TG6TJAVLCTNNWQQUV[WX]S^dU`fRdpTfrRhUk‚UnŒWpŽVx¦k»W{y¿A„±c¦ÓS½h¥ÒQ¢F^¯SÄÈåbfƒR“•ÄÖ§S´œ`HH0ÃÃ«™rs¤}~o0TG6VI8VLCYOFWQQYSSWX]YZ_U`fWbhTfrWiuUk‚Wm„WpŽYrlŽ¼Z|ª{ŸÁ[¡d§ÔD‡´i¦ÓW”ÁyÊn¦÷›vz—z~›ªÙë#Rd¶žbiQÇÇ¯……mšstb;<í•®ZK6\M8]OD_QF^TR`VT\\^^^`[bh]dj[ir]kt\n‚^p„^sŽ`uqxˆ‘˜¨Lwšy¤Ça½«éPºo¬ÙM%Z—o¤Ž‚HÕÉHC0²­š'^7¥Üµ‹‡†„€5Pk‰¤¿b¢à^O:`Q<aSHcUJaWUdZX``bbbd_flahn_mvaox_q…btˆbw’dy”‰ v}{¦É]ˆ«„¢àf„Âs°Ý_œÉ“k hÉ½ƒž’X¢Š‰„qžÕ®I€YtpoÄÀ¿x“®r¨@€¾`Q<bS>cUJfXMdZXf\Zbbdddfahncjpaoxdr{btˆdvŠdy”f{–v}œ£³]ˆ«y¤Çm‹É‰§åQŽ»xµâ|T‰µÂ„x>…y?yta¤ŸŒ1hA.e>­©¨‰…„Up‹=XsLŠ