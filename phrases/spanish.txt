# Calls on the pitch, in Spanish.
# Each line is: situation | call. Phrases are introduced from the top, so put the urgent ones first.

An opponent is closing in behind your teammate | ¡Cuidado, atrás!
Your teammate has the ball and nobody is near | ¡Solo!
You are going for the ball, and want it left to you | ¡Mía!
You are unmarked and want the pass | ¡Aquí, estoy solo!
Your teammate has room to turn | ¡Gira!
The ball is loose in your box and has to go | ¡Despeja!
You want the back line to push up | ¡Salimos!
You want the ball played to the other wing | ¡Cambia!
Your teammate has a sight of goal | ¡Tira!
You want the ball played into your feet | ¡Al pie!
You want the ball played ahead of your run | ¡Al espacio!
Your teammate should close the ball down | ¡Aprieta!
Your teammate should stay up and not dive in | ¡Aguanta!
Your team has lost the ball, and a winger must get back | ¡Vuelve!
You are free at the far post | ¡Segundo palo!
You want your teammate to let the ball run | ¡Déjala!
You are overlapping on the outside | ¡Voy por fuera!
You want a first-time pass | ¡De primera!
Your teammate should cross now | ¡Centra!
Your teammate should not give away a foul | ¡Sin falta!
