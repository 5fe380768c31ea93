// The rules for winning: shares, --min-members and --min-blockers.
import server/scenarios { run_command, write_file }
import ../main { council, printed, refused, with_tool }

fn first_line(arguments: Str) -> Text { run_command(arguments).stdout.lines()[0] }

test "the threshold may be a share of the votes" with scenarios {
  with_tool(() => {
    input = "Red 45\nBlue 44\nGreen 10\nGrey 1\n"
    expect run_command("-t 55% --defect Red 1 Grey", input: input) == printed("""
      4 members with 100 votes. A coalition wins with 55 votes.

      Member  Votes  % of votes  % of power  Decisive in  Exact share
      Red        45     45.0000     41.6667  5            5/12
      Blue       44     44.0000     25.0000  3            1/4
      Green      10     10.0000     25.0000  3            1/4
      Grey        1      1.0000      8.3333  1            1/12

      After the change:

      Member  Votes  % before  % after   Change  Decisive in  Exact share  Exact change
      Red        44   41.6667  33.3333  -8.3333  4            1/3          -1/12
      Blue       44   25.0000  33.3333  +8.3333  4            1/3          1/12
      Green      10   25.0000  16.6667  -8.3333  2            1/6          -1/12
      Grey        2    8.3333  16.6667  +8.3333  2            1/6          1/12
      """)
  })
}

test "a share of the most votes that there can be is exact" with scenarios {
  with_tool(() => {
    input = "Red 48038396025285290\nBlue 24019198012642645\nGreen 1\n"
    ran = run_command("-t 2/3 --min-members 1", input: input)
    expect ran == printed("""
      3 members with 72,057,594,037,927,936 votes. A coalition wins with 48,038,396,025,285,291 votes and 1 member.

      Member              Votes  % of votes  % of power  Decisive in  Exact share
      Red     48038396025285290     66.6667     60.0000  3            3/5
      Blue    24019198012642645     33.3333     20.0000  1            1/5
      Green                   1     <0.0001     20.0000  1            1/5
      """)
  })
}

test "more than the whole is a wrong option" with scenarios {
  with_tool(() => {
    expect run_command("-t 100%+", input: "Red 2\nBlue 1\n") == refused(
      2,
      "--threshold must be a whole number from 0 to 2^56, or a share of at most the whole, such as "
        + "66.7%, 2/3 or 1/2+ (see --help)",
    )
  })
}

test "the rule is given in whole numbers, with just the parts that were asked for" with scenarios {
  start = "6 members with 17 votes. A coalition wins with"
  with_tool(() => {
    expect first_line("eec --min-members 0") == "{start} 9 votes and 0 members."
    expect first_line("eec --min-members 1000") == "{start} 9 votes and 1,000 members."
    expect first_line("eec --min-blockers 1") == "{start} 9 votes, or with any 6 members."
    expect first_line("eec --min-blockers {each(7, 8, 1 << 56)}")
      == "{start} 9 votes, or with any 0 members."
    expect first_line("eec -t 1% --min-members 1% --min-blockers 6")
      == "{start} 1 vote and 1 member, or with any 1 member."
  })
}

test "a wrong number of members or of blockers is a wrong option" with scenarios {
  over = (1 << 56) + 1
  with_tool(() => {
    for wrong in ["-1", "{over}", "1.5", "3+", "101%", "1/1+", "1/0", "''", ""] {
      ran = run_command("eec --min-members {wrong}")
      expect ran.exit_code == 2 and ran.stdout == "" and ran.stderr.contains("--min-members")
    }

    for wrong in ["0", "-1", "{over}", "1.5", "10%", "1/2", "''", ""] {
      ran = run_command("eec --min-blockers {wrong}")
      expect ran.exit_code == 2 and ran.stdout == "" and ran.stderr.contains("--min-blockers")
    }
  })
}

test "a member with no votes has power by number, and a share of the members follows a split"
    with scenarios {
  with_tool(() => {
    input = "Bank 600\nFund 200\nSupplier 60\nLandlord 40\nClerk 0\n"
    ran = run_command("-t 2/3+ --min-members 50%+ --split Bank 1 Nominee", input: input)
    expect ran == printed("""
      5 members with 900 votes. A coalition wins with 601 votes and 3 members.

      Member    Votes  % of votes  % of power  Decisive in  Exact share
      Bank        600     66.6667     47.8261  11           11/23
      Fund        200     22.2222     13.0435  3            3/23
      Supplier     60      6.6667     13.0435  3            3/23
      Landlord     40      4.4444     13.0435  3            3/23
      Clerk         0      0.0000     13.0435  3            3/23

      After the change, a coalition wins with 601 votes and 4 members:

      Member    Votes  % before  % after    Change  Decisive in  Exact share  Exact change
      Bank        599   47.8261  34.7826  -13.0435  16           8/23         -3/23
      Fund        200   13.0435  13.0435    0.0000  6            3/23         0
      Supplier     60   13.0435  13.0435    0.0000  6            3/23         0
      Landlord     40   13.0435  13.0435    0.0000  6            3/23         0
      Clerk         0   13.0435  13.0435    0.0000  6            3/23         0
      Nominee       1       new  13.0435  +13.0435  6            3/23         3/23
      """)
  })
}

test "too few members can't block, and one that loses all its votes still counts" with scenarios {
  with_tool(() => {
    input = "Red 50\nBlue 25\nGreen 15\nGrey 10\n"
    ran = run_command("-t 66.7% --min-blockers 2 --defect Grey 10 Green", input: input)
    expect ran == printed("""
      4 members with 100 votes. A coalition wins with 67 votes, or with any 3 members.

      Member  Votes  % of votes  % of power  Decisive in  Exact share
      Red        50     50.0000     33.3333  4            1/3
      Blue       25     25.0000     33.3333  4            1/3
      Green      15     15.0000     16.6667  2            1/6
      Grey       10     10.0000     16.6667  2            1/6

      After the change, a coalition wins with 67 votes, or with any 3 members:

      Member  Votes  % before  % after   Change  Decisive in  Exact share  Exact change
      Red        50   33.3333  41.6667  +8.3333  5            5/12         1/12
      Blue       25   33.3333  25.0000  -8.3333  3            1/4          -1/12
      Green      25   16.6667  25.0000  +8.3333  3            1/4          1/12
      Grey        0   16.6667   8.3333  -8.3333  1            1/12         -1/12
      """)
  })
}

test "the Council's real rule gives Germany less power than its votes, and Malta more"
    with scenarios {
  rule = "-t 65% --min-members 55% --min-blockers 4"
  with_tool(() => {
    write_file("council", council)
    expect run_command("council {rule} --merge Belgium Netherlands") == printed("""
      27 members with 449,206,580 votes. A coalition wins with 291,984,277 votes and 15 members, or with any 24 members.

      Member          Votes  % of votes  % of power  Decisive in  Exact share
      Germany      83445001     18.5761     12.1004  14156192     1769524/14623691
      France       68401997     15.2273     10.1328  11854278     5927139/58494764
      Italy        58989749     13.1320      8.8115  10308582     5154291/58494764
      Spain        48610458     10.8214      7.7761  9097180      2274295/29247382
      Poland       36620970      8.1524      6.2213  7278232      909779/14623691
      Romania      19064409      4.2440      3.9267  4593820      1148455/29247382
      Netherlands  17942942      3.9944      3.7944  4439098      2219549/58494764
      Belgium      11832049      2.6340      3.0779  3600790      1800395/58494764
      Czechia      10900555      2.4266      2.9677  3471848      433981/14623691
      Portugal     10639726      2.3686      2.9368  3435776      429472/14623691
      Sweden       10551707      2.3490      2.9264  3423606      1711803/58494764
      Greece       10397193      2.3146      2.9081  3402222      1701111/58494764
      Hungary       9584627      2.1337      2.8119  3289612      822403/29247382
      Austria       9158750      2.0389      2.7615  3230694      1615347/58494764
      Bulgaria      6445481      1.4349      2.4397  2854244      713561/29247382
      Denmark       5961249      1.3271      2.3819  2786608      348326/14623691
      Finland       5603851      1.2475      2.3394  2736860      684215/29247382
      Slovakia      5424687      1.2076      2.3180  2711790      1355895/58494764
      Ireland       5343805      1.1896      2.3085  2700682      1350341/58494764
      Croatia       3861967      0.8597      2.1311  2493180      623295/29247382
      Lithuania     2885891      0.6424      2.0146  2356816      294602/14623691
      Slovenia      2123949      0.4728      1.9232  2249908      562477/29247382
      Latvia        1871882      0.4167      1.8930  2214618      1107309/58494764
      Estonia       1374687      0.3060      1.8331  2144584      268073/14623691
      Cyprus         933505      0.2078      1.7800  2082444      520611/29247382
      Luxembourg     672050      0.1496      1.7485  2045538      1022769/58494764
      Malta          563443      0.1254      1.7355  2030326      1015163/58494764

      After the change, a coalition wins with 291,984,277 votes and 15 members, or with any 23 members:

      Member                    Votes  % before  % after   Change  Decisive in  Exact share       Exact change
      Germany                83445001   12.1004  11.2180  -0.8824  6230505      6230505/55540202  -7166740509893/812202752125582
      France                 68401997   10.1328   9.2985  -0.8343  5164385      5164385/55540202  -13552507780969/1624405504251164
      Italy                  58989749    8.8115   8.1258  -0.6857  4513093      4513093/55540202  -11139026680865/1624405504251164
      Spain                  48610458    7.7761   7.2303  -0.5458  4015727      4015727/55540202  -2216325532719/406101376062791
      Poland                 36620970    6.2213   5.7972  -0.4241  3219775      3219775/55540202  -3444314745833/812202752125582
      Romania                19064409    3.9267   3.9576  +0.0309  2198049      2198049/55540202  125439017452/406101376062791
      Belgium + Netherlands  29774991    6.8723   5.0368  -1.8355  2797451      2797451/55540202  -14908066435531/812202752125582
      Czechia                10900555    2.9677   3.1485  +0.1808  1748673      1748673/55540202  1468661207881/812202752125582
      Portugal               10639726    2.9368   3.1219  +0.1851  1733901      1733901/55540202  1503070815247/812202752125582
      Sweden                 10551707    2.9264   3.1129  +0.1865  1728937      1728937/55540202  3029938690831/1624405504251164
      Greece                 10397193    2.9081   3.0973  +0.1891  1720237      1720237/55540202  3072404387323/1624405504251164
      Hungary                 9584627    2.8119   3.0147  +0.2028  1674359      1674359/55540202  823547133183/406101376062791
      Austria                 9158750    2.7615   2.9716  +0.2101  1650427      1650427/55540202  3412319592067/1624405504251164
      Bulgaria                6445481    2.4397   2.6950  +0.2553  1496813      1496813/55540202  1036634878561/406101376062791
      Denmark                 5961249    2.3819   2.6457  +0.2638  1469423      1469423/55540202  2142291498441/812202752125582
      Finland                 5603851    2.3394   2.6092  +0.2698  1449155      1449155/55540202  1095637637695/406101376062791
      Slovakia                5424687    2.3180   2.5909  +0.2730  1439015      1439015/55540202  4434080313335/1624405504251164
      Ireland                 5343805    2.3085   2.5828  +0.2743  1434499      1434499/55540202  4456234277177/1624405504251164
      Croatia                 3861967    2.1311   2.4318  +0.3007  1350611      1350611/55540202  1220976411203/406101376062791
      Lithuania               2885891    2.0146   2.3295  +0.3149  1293803      1293803/55540202  2557920697269/812202752125582
      Slovenia                2123949    1.9232   2.2530  +0.3299  1251333      1251333/55540202  1339532014963/406101376062791
      Latvia                  1871882    1.8930   2.2272  +0.3342  1236969      1236969/55540202  5428022096949/1624405504251164
      Estonia                 1374687    1.8331   2.1761  +0.3430  1208637      1208637/55540202  2785905448421/812202752125582
      Cyprus                   933505    1.7800   2.1309  +0.3509  1183517      1183517/55540202  1424983424768/406101376062791
      Luxembourg               672050    1.7485   2.1039  +0.3554  1168511      1168511/55540202  5773489158533/1624405504251164
      Malta                    563443    1.7355   2.0929  +0.3574  1162397      1162397/55540202  5805890053191/1624405504251164
      """)
  })
}
