The last ferry to Skerry Point left at a quarter past six, and Marian Philpott caught it with less than a minute to spare. She had a bag of books in one hand and a letter from her uncle in the other. The letter said that the lighthouse was quite dry, that the stairs were safer than they looked, and that she was to ask for Geoffrey at the harbour. It did not say who Geoffrey was, or how she would know him.

There were only three other passengers. Two of them sat with their backs to the weather and shared a piece of cold pie. The third was a broad, quiet man who stood at the rail as though he meant to buy it. Marian thought of asking him whether the crossing was always so rough, but the wind took the words from her mouth.

It was dark when they came in. A lamp hung from a hook at the end of the pier, and under it stood a boy of twelve with a wheelbarrow.

"You're late," said the boy. "I'm Geoffrey. Your uncle has gone to look at a whale, and he says you are to mind the light until Tuesday."

"I don't know how to mind a light," said Marian.

"Nor did he," said Geoffrey, and he took her bag.

They followed a narrow trail through the dunes, where the sand lay loose and deep, and then climbed a flight of steps cut into the rock. Marian was too tired to count them. At the top Geoffrey brought out a key as long as a spoon, and the door swung open on its own before he could use it.

The kitchen smelled of paraffin and oranges. Her uncle had left a diary on the table, held open by a jar of buttons, and Marian read it while the kettle boiled. Most of it was advice. She was to wind the clockwork every four hours, to wipe the salt from the glass each morning, and never to accept a parcel from Mrs. Connolly, who kept the dairy and had a way of turning a present into a debt. On the last page he had drawn a whale, from memory or from hope.

Mrs. Connolly came at eight the next day with a parcel. She was a small woman in a man's coat, and she had walked three miles to see what form the new keeper would take. Marian explained that she could not possibly accept it. Connolly agreed that this was very proper, put the parcel on the dresser, and sat down to get her breath.

"They never last, the people who come here," she said. "It's the quiet that does it. They think they want to hear their own thoughts, and then they hear them."

By Sunday the work had become a kind of habit. Marian woke before the bell, climbed the stairs with a rag and a can of oil, and stood for a while to watch the boats go out. Geoffrey brought the milk and the news, both of them slightly sour. In the afternoons she tried to read, but the books from the city seemed to have lost their effect, and she would find herself at the window again with her thumb in the same page.

The storm arrived on Monday, a little after dusk. It took the lid off the rain barrel and threw it at the door. At midnight the clockwork gave a cough and stopped, and the great lamp stood still, staring at one patch of empty water. Marian was too scared to think of anything clever. She put her shoulder to the brass frame and pushed, and found that she could keep it turning if she walked at the pace of a tired horse. Geoffrey, who had been sent to bed, came up to count the seconds.

They were still walking when the sky turned grey. Far below them a trawler crept into the harbour with a piece of its mast gone, and a man on the deck took off his cap and waved it at the tower. Marian would have waved back, but she could no longer lift her arms.

Her uncle came home on Tuesday, as he had promised. The whale had turned out to be a rock, though he thought it a very fine one. He asked whether there had been any trouble, and Marian looked at Geoffrey, and Geoffrey looked at the ceiling. Then her uncle saw the parcel on the dresser, and he sat down with a groan, still wearing his hat.

"You accepted it," he said.

"I only failed to give it back," said Marian.

They opened it together after supper. Inside was a tin of grease for the clockwork, and a note to say that the old spring would not last through another gale. Her uncle read the note twice and put it in the diary. Marian asked when the next ferry left, and when he told her, she said that the one after would do quite as well.
