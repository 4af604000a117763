The Night Ferry

At dusk the old ferry left the north pier with nine sheep, one lamp and a schoolmaster on board.
Marta had steered it for thirty years, and she did not like the color of the water.
She said nothing about that, since the schoolmaster was nervous already and the sheep had paid.
The engine coughed twice beside the harbor wall, ran sweetly for a mile, and then stopped for good.
So she handed out the oars, and to keep the stroke she sang what her grandmother used to sing.

Row on, my friends, row on, for the tide will not wait for us.
The bread is on the table and the cat is in the chair,
the kettle has been singing to a room with no one there,
and the longest way across is still the only way back home,
so put your back behind it till the black has turned to foam.
Row on, my friends, row on, while there's a light to steer by.

By midnight a fog had hidden every star and both the shores.
The schoolmaster proposed that they work out their position by geometry, and asked for a pencil.
Marta told him to hush and listen, because each headland answers a shout in its own time.
She called into the dark and counted, turned the bow a little, rowed, and called again.
The first echo took six seconds to come back, the second took four, and the third took only one.
Then the oldest ewe stood up and sniffed, for she had smelled the clover above the south landing.
Everybody took heart at that, and this time even the schoolmaster knew the words.

Row on, my friends, row on, for the tide will not wait for us.
The bread is on the table and the cat is in the chair,
the kettle has been singing to a room with no one there,
and the longest way across is still the only way back home,
so put your back behind it till the black has turned to foam.
Row on, my friends, row on, while there's a light to steer by.

They touched the steps just as the baker was lighting his ovens.
The sheep walked ashore in single file, as though they crossed that way every week.
Afterward the schoolmaster wrote a long paper about finding one's place by echoes, and won a medal.
Marta used her copy to light the lamp, and said that it was the best thing he had ever done.
