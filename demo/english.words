the
happy: adjective un
kind: adjective un
good: adjective; comparative = better; superlative = best
well: adjective; comparative = better; superlative = best
box: noun
city: noun
child: noun hood; plural = children
sheep: noun; plural = sheep
leaf: noun; plural = leaves
wife: noun hood; stem voiced = wiv
saw (tool): noun
lock: verb un re able
try: verb re
stop: verb doubling able un_able
develop: verb re
do: verb un re able; past = did; past_participle = done
dream: verb; past = dreamed, dreamt; past_participle = dreamed, dreamt
drink: verb able un_able; past = drank; past_participle = drunk
leave: verb; past = left; past_participle = left
lie (deceive): verb
lie (recline): verb; past = lay; past_participle = lain
see: verb; past = saw; past_participle = seen
