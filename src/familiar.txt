# The things that the game knows without asking.
#
# A line has some nouns, and then what's true of them all. A property that's left out is false, and
# one with a question mark depends on the thing. src/facts.stet says what each property means, and
# a thing floats only if it still does when it's swamped.
# A noun starts with "a" or "an", "some" (sand), "several" (scissors) or "the", or else is a name.

# Music
a trombone: long loud shiny hollow? breakable
a trumpet, a bugle: loud shiny hollow? breakable
a saxophone, a horn: loud shiny hollow? breakable heavy?
a tuba: heavy loud shiny hollow long? breakable?
a guitar: floats long loud breakable heavy?
a banjo: long loud breakable floats? heavy?
a violin, a ukulele: floats loud breakable
a cello: floats long loud breakable heavy? big?
a flute, a harmonica: loud shiny breakable?
an oboe, a clarinet: loud breakable
a recorder: loud breakable floats?
a drum: floats loud breakable hollow? heavy?
a piano: big heavy loud long?
an accordion: bends heavy loud breakable floats?
several bagpipes: bends loud floats? breakable? heavy?
a whistle, a kazoo: loud floats? shiny?
a bell, a cymbal, a gong: loud shiny hollow? heavy?

# Food and drink
a banana, a cucumber: floats edible bends?
an apple, an orange, a lemon, a coconut, a pineapple, an onion, a cabbage: floats edible
a watermelon, a pumpkin: floats edible heavy
a potato, a carrot, a grape: edible
a tomato, a strawberry, a pickle, a mushroom, a pea, a pear: edible floats?
an egg: edible breakable
a sausage, a hot dog, a noodle: edible bends floats?
a sandwich, a waffle: floats edible bends
a pizza, a pancake, a burger, a hamburger, a taco: edible bends floats?
a baguette: floats edible long breakable
a cake, a cupcake, a doughnut, a donut: floats edible sticky breakable?
a pie: edible breakable floats? sticky?
a biscuit, a cookie, a cracker: edible breakable floats?
a marshmallow: floats bends edible soft sticky
a lollipop: edible sticky breakable
some cheese, some chocolate, some rice: edible bends?
some broccoli: floats edible bends?
some soup: edible floats? bends?
some spaghetti, some bacon: edible bends
some bread, some toast, some popcorn, some butter: floats edible bends?
some jam, some honey, some custard, some ketchup, some porridge: edible sticky bends?
some peanut butter, some chewing gum: bends sticky edible? floats?
some jelly: bends edible sticky
some ice cream: floats edible sticky bends?

# Around the house
a spoon: shiny hollow?
a fork, a knife, a key, a coin: shiny
several scissors: shiny
a saucepan, a frying pan, a kettle: loud shiny hollow heavy?
a teapot, a cup, a mug, a bowl, a vase: hollow breakable
a bottle, a jar: floats hollow breakable? shiny?
a plate: breakable shiny?
a bucket: floats hollow loud?
a toaster: shiny breakable? heavy?
a fridge, a refrigerator, a washing machine: big heavy floats? hollow? long?
a bath, a bathtub: big heavy hollow long floats?
a toilet, a sink, a kitchen sink: heavy hollow big?
a sofa, a couch, a bed: floats big heavy long soft
a mattress: floats bends big heavy long soft
a table, a door, a wardrobe: floats big heavy long
a chair: heavy floats? big?
a pillow, a cushion, a teddy, a teddy bear: floats bends soft
a blanket, a towel, a scarf: bends long soft
a sleeping bag: bends long soft floats?
a lamp, a lantern: shiny breakable heavy?
a torch, a flashlight: shiny floats?
a candle: floats shiny breakable
a mirror: shiny breakable heavy?
a television, a TV, a computer, a laptop: loud shiny breakable heavy?
a phone, a telephone, an iPad: loud shiny breakable
a radio, an alarm clock: loud breakable floats?
a clock: breakable loud? floats?
a book, a newspaper: bends floats?
a pencil: floats breakable
a pen, a toothbrush, a hairbrush, a comb: floats? bends?
some toothpaste, some glue, some slime, some mud: sticky bends? floats?
some toilet paper: bends soft floats? long?
a sponge: floats bends soft hollow?
a broom, a mop, a stick: floats long breakable?
an oar, a plank: floats long breakable? heavy?
a ladder, a spade, a shovel, a rake: long floats? heavy?
an umbrella: long hollow breakable
a rope, a hose: bends long floats? heavy?
some string: bends long floats?
a hammer: heavy loud?
a brick, a rock, a stone, an anvil, an anchor: heavy
a box: floats breakable bends? big? heavy?
a suitcase: heavy floats? hollow?

# Clothes
a sock, a glove, a jumper, a sweater, a coat, a wig, a T-shirt: bends soft
several trousers, several pants, several underpants, several pyjamas: bends soft long?
a hat, a shoe: bends floats? hollow?
a boot, a welly: bends hollow floats?
a helmet: hollow floats? shiny?
a crown, a diamond: shiny
several glasses, several sunglasses: shiny breakable

# Toys and outdoors
a ball, a football, a beach ball, a rubber duck: floats bends?
a bowling ball: heavy floats? shiny?
a balloon: floats bends breakable hollow? loud?
a kite: breakable floats? bends? long?
a frisbee: floats hollow bends?
a pool noodle: floats bends long
a fishing rod: bends long breakable floats?
a sword: long shiny
a feather: floats bends soft
a leaf, a flower: floats bends
a tree, a log: floats big heavy long
a cactus: floats? long? heavy?
some sand: heavy bends?
a tent: bends floats? long? big? hollow? heavy?
a surfboard: floats long big heavy?
a boat, a canoe, a kayak: floats long big heavy hollow
a skateboard: floats? big? long? heavy?
a bicycle, a bike, a scooter, a unicycle: big heavy long? shiny? loud?
a car, a bus, a truck, a tractor, a train, a rocket: long big heavy loud shiny
the moon: big heavy shiny long?

# People and animals
a dog: creature floats loud soft heavy bends?
a puppy, a cat: creature floats loud soft bends? heavy?
a kitten: creature floats loud soft bends?
a rabbit, a bunny: creature soft floats? bends? heavy?
a hamster, a mouse, a squirrel: creature soft floats? bends?
a duck, a goose, a penguin: creature floats loud soft? bends? heavy?
a seagull, a gull: creature floats loud soft? bends?
a chicken, a monkey: creature loud soft floats? bends? heavy?
a parrot, an owl: creature loud soft floats? bends?
a frog: creature floats loud bends?
a fish: creature floats bends shiny heavy?
a goldfish: creature floats bends shiny
an octopus, a squid, an eel, a snake: creature floats bends long heavy?
a worm, a slug, a snail: creature bends sticky floats?
a spider, an ant, a crab, a hedgehog: creature floats?
a tortoise: creature floats? heavy?
a sheep, a llama, a lion, a tiger, a bear: creature heavy loud soft big floats? long?
a pig, a goat: creature heavy loud floats? big?
a horse, a cow, an elephant, a unicorn: creature floats long big heavy loud
a giraffe: creature long big heavy floats?
a whale, a shark, a dolphin, a crocodile: creature floats long big heavy bends? loud?
a dinosaur, a dragon: creature long big heavy loud floats?
a baby: creature bends loud soft heavy floats?
a pirate, a teacher, a clown, an astronaut, a wizard: creature long heavy loud floats? bends?
Mum, Mom, Dad, Grandma, Granny, Grandpa, Grandad: creature long heavy loud soft floats? bends?
