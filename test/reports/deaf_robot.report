5 robots for 20:00, with seed 1

Stable leader (· none, ~ changed)
         ~AA~~BBBBB~~CCCCCC~DDDDDD~~AAAAA~~BBBBB~~CCCCC~·~AAAAA~BBBBBB~~DDDDDDDDD
Whom each robot prefers (· it's down, ~ changed)
  A ada  AAA~···~BBB~CCCCCC~DDDDDDD~AAAAA~···BBBB~CCCCCC~AAAAAA···~BBB~DDDDDDDDDD
  B bo   AAAA~BBBBB~···~CCC~DDDDDDD~AAAAA~BBBBBB~···~CCC~AAAAAA~BBBBBB~··········
  C cy   AAAA~BBBBBB~CCCCCC···~DDDD~AAAAA~BBBBBBB~CCCCC~···~AAA~BBBBBB~DDDDDDDDDD
  D di   AAAA~BBBBBB~CCCCCC~DDDDDD~··~AAA~BBBBBBB~CCCCCC~AAAAAA~BBBBBB~DDDDDDDDDD
  E eve  AA~AAAAAAAAAAAAAAAAAAAAAAAAAAAAAAAAAAAAAAAAAAAAAAAAAAAAAAAAAAAAAAAAAAAAA
New accusations against each robot (· none, █ 11)
  A ada  ··▁·▃··▁························▃···▁·················▃··▁··············
  B bo   ··▁········▃··▁·························▃··▁·················▃▃·········
  C cy   ··▁···············▃··▁·························▅▃·▁·····················
  D di   ··▁······················▃▅·▁···········································
  E eve  ··█············································▃························
         |0:00             |5:00             |10:00            |15:00            |20:00

Terms won
  term  leader  plan issued
     1  ada        0:07.405
     2  bo         1:13.040
     3  cy         3:13.148
     4  di         5:12.782
     5  ada        7:19.405
     6  bo         9:13.040
     7  cy        11:13.148
     8  ada       13:21.405
     9  bo        15:13.040
    10  di        17:14.782

Stable periods
  term  leader       from     to    length
     1  ada      0:07.905   1:00  0:52.095
     2  bo       1:13.540   3:00  1:46.460
     3  cy       3:13.648   5:00  1:46.352
     4  di       5:13.282   7:00  1:46.718
     5  ada      7:19.905   9:00  1:40.095
     6  bo       9:13.540  11:00  1:46.460
     7  cy      11:13.648  13:00  1:46.352
     8  ada     13:21.905  15:00  1:38.095
     9  bo      15:13.540  17:00  1:46.460
    10  di      17:15.282  20:00  2:44.718

At the end
  robot  accusations  excused  restarts  hears  prefers  follows
  ada             13       54         3      4  di       term 10
  bo              15       96         2      -  (down)   -
  cy              15       30         2      4  di       term 10
  di              11       12         1      4  di       term 10
  eve             14     2568         0      1  ada      term 1

Leadership was stable for 87.8% of the run.
The longest time with no stable leader was 0:21.905, from 13:00.
At the end, di leads in term 10.
