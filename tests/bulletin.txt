Good evening. Mayor Okafor says heavy rain has closed the bridge at Lindqvist Park, and she has
asked people to stay home until the morning. The river rose five feet last night, flooding dozens of
basements along Harbor Street. Engineers will inspect the levee tomorrow. Nobody was seriously hurt,
but firefighters rescued two children and their grandmother from a stranded car. Okafor thanked the
volunteers who filled sandbags through the night. In other news, the prime minister said today that
the government will not raise taxes this year. Opposition leader Maria Tanaka called the promise
reckless, and warned that hospitals are already struggling to pay their nurses. Tanaka wants an
independent review of the budget before parliament votes next month. Prices rose three percent in
December, mostly because of food and fuel. Police are looking for a man who robbed a jewelry store
downtown on Tuesday afternoon. Witnesses say he escaped on a bicycle. Anyone with information should
call Detective Alvarez. And now sport. United beat Rovers by two goals to one, with Mbeki scoring the
winner in the final minute. It was his tenth goal of the season, and the manager said he has never
seen him play better. Finally, the weather. Showers will clear from the west overnight, leaving a
cold, bright start for most of us. Watch out for ice on the roads, especially in the hills. The
weekend looks milder, with sunshine on Saturday and more rain by Sunday evening. That's all from us.
Thank you for watching, and good night.
