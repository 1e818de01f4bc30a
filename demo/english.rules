# A little of English. Affixes are attached in the order that they're listed here.

suffix ness
  -y +iness after [^aeiou]
  +ness
suffix hood
  +hood
suffix able
  -e +able after [^cg]
  -y +iable after [^aeiou]
  +pable after p for doubling
  +able

suffix comparative
  -y +ier after [^aeiou]
  +r after e
  +er
suffix superlative
  -y +iest after [^aeiou]
  +st after e
  +est

suffix third_person
  -y +ies after [^aeiou]
  +es after [osxz]
  +es after [cs]h
  +s
suffix present_participle
  -ie +ying
  -e +ing after [^eo]
  +ping after p for doubling
  +ing
suffix past
  -y +ied after [^aeiou]
  +d after e
  +ped after p for doubling
  +ed
suffix past_participle
  -y +ied after [^aeiou]
  +d after e
  +ped after p for doubling
  +ed

suffix plural; with hood; on voiced
  -y +ies after [^aeiou]
  +es after [svxz]
  +es after [cs]h
  +s
suffix possessive; with hood plural
  +' after s
  +'s

prefix un; with adjective verb able
  +un
prefix re; with verb able
  +re- before e
  +re

# For "undrinkable", where there's no "undrink".
prefix un_able; needs able
  +un

class adjective: comparative superlative ness
class noun: plural possessive
class verb: third_person present_participle past past_participle

# For "stopped", where there's no "developped".
class doubling:
