3 robots for 2:00:00, with seed 1

Stable leader (· none, ~ changed)
       ~AAAAAAAAAAAAAAAAAAAAAAAAAAAAAAAAAAAAAAAAAAAAAAAAAAAAAAAAAAAAAAAAAAAAAAA
Whom each robot prefers (· it's down, ~ changed)
  A a  AAAAAAAAAAAAAAAAAAAAAAAAAAAAAAAAAAAAAAAAAAAAAAAAAAAAAAAAAAAAAAAAAAAAAAAA
  B b  ~·················~AAAAAAAAAAAAAAAAAAAAAAAAAAAAAAAAAAAAAAAAAAAAAAAAAAAAA
  C c  AAAAAAAAAAAAAAAAAAA~·················~AAAAAAAAAAAAAAAAAAAAAAAAAAAAAAAAAA
New accusations against each robot (· none, █ 26)
  A a  ······················································██████████████████
  B b  ▄█████████████████▆···································██████████████████
  C c  ···················▆█████████████████▃················██████████████████
       |0:00             |30:00            |1:00:00          |1:30:00          |2:00:00

Terms won
  term  leader  plan issued
     1  a          0:07.405

Stable periods
  term  leader      from       to       length
     1  a       0:07.905  2:00:00  1:59:52.095

At the end
  robot  accusations  restarts  hears  prefers  follows
  a              448         0      1  a        term 1
  b              899         1      1  a        term 1
  c              899         1      1  a        term 1

Leadership was stable for 99.8% of the run.
The leader was out of touch for 29:50.852 of that time.
The longest time with no stable leader was 0:07.905, from 0:00.
At the end, a leads in term 1.
