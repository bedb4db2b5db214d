5 robots for 3:00, with seed 1

Stable leader (· none, ~ changed)
       ···~AAAAAAAAAAA~·~BBBBBBBBBBBBBBBBBBBBBBBBBBBBBBBBBBBBBBBBBBBBBBBBBBBBBB
Whom each robot prefers (· it's down, ~ changed)
  A a  AAAAAAAAAAAAAAAAAAAAAAAAAAAAAAAAAAAAAAAAAAAAAAAAAAAAAAAAAAAAAAAAAAAAAAAA
  B b  AAAAAAAAAAAAAAA~BBBBBBBBBBBBBBBBBBBBBBBBBBBBBBBBBBBBBBBBBBBBBBBBBBBBBBBB
  C c  AAAAAAAAAAAAAAA~BBBBBBBBBBBBBBBBBBBBBBBBBBBBBBBBBBBBBBBBBBBBBBBBBBBBBBBB
  D d  AAAAAAAAAAAAAAA~BBBBBBBBBBBBBBBBBBBBBBBBBBBBBBBBBBBBBBBBBBBBBBBBBBBBBBBB
  E e  AAAAAAAAAAAAAAA~EEEEEEEEEEEEEEEEEEEEEEEEEEEEEEEE~~AAAAAAAAAAAAAAAAAAAAAA
New accusations against each robot (· none, █ 4)
  A a  ···············█··█··▂▆··█··█··█··█··▂▆··█··█··█··▆··▂▄··▆··▆··▆··▆··▂▄·
  B b  ···············▄··▄···▄··▄··▄··▄··▄···▄··▄··▄··▄··▂·▂▂·▂▂·▂▂··▂▂·▂▂·▂▂·▂
  C c  ···············▄··▄···▄··▄··▄··▄··▄···▄··▄··▄··▄··▂·▂▂·▂▂·▂▂··▂▂·▂▂·▂▂·▂
  D d  ··············▄···▄··▄··▄··▄··▄···▄··▄··▄··▄··▄···▂·▂▂·▂▂·▂▂··▄··▂▂·▂▂·▂
  E e  ···············█··█··▂▆··█··█··█··█··▂▆··█··█··█▂·▆··▂▄··▆··▆··▆··▆··▂▄·
       |0:00             |0:45             |1:30             |2:15             |3:00

Terms won
  term  leader  plan issued
     1  a          0:07.405
     2  b          0:43.040

Stable periods
  term  leader      from        to    length
     1  a       0:07.905  0:39.148  0:31.243
     2  b       0:43.540      3:00  2:16.460

At the end
  robot  accusations  restarts  hears  prefers  follows
  a               65         0      2  a        term 1
  b               36         0      3  b        term 2
  c               36         0      3  b        term 2
  d               36         0      3  b        term 2
  e               66         1      2  a        no plan

Leadership was stable for 93.1% of the run.
The longest time with no stable leader was 0:07.905, from 0:00.
At the end, b leads in term 2.
