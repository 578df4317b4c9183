[{"id":"engineer","title":"Senior Product Engineer","openings":3,"skills":[{"id":"System design","name":"System design","is_required":true,"questions":["Design a booking service that must never sell a seat twice. Where does it break first?","Sketch a system that you built. What would you change for ten times the load?","Two services disagree about a customer's balance. How do you get back to one truth?"]},{"id":"Debugging","name":"Debugging","is_required":true,"questions":["One checkout in fifty is slow, and only on Mondays. Where do you look first?","Tell me about a bug where your first three guesses were wrong."]},{"id":"Product sense","name":"Product sense","is_required":true,"questions":["Tell me about a feature that you argued against building. What happened?","Half of new users leave on day one. You have two weeks. What do you do?"]},{"id":"Communication","name":"Communication","is_required":true,"questions":["Explain your last project to me as if I worked in finance.","Tell me about bad news that you had to deliver. What were your first two sentences?"]},{"id":"Security","name":"Security","is_required":true,"questions":["Here's a password reset flow. How would you attack it?","A secret key has been public for a week. Walk me through your next hour."]},{"id":"Mentoring","name":"Mentoring","is_required":false,"questions":["Who is better at their job because of you, and what did you do?","A new colleague keeps making the same mistake. How does your third talk go?"]}],"candidates":[{"id":"Noor Haddad","name":"Noor Haddad","background":"Mobile lead at a travel startup","stage":"screening","scorecards":[{"interviewer":"Hana Sato","ratings":{"Communication":{"score":4,"note":"Clear, brief, and asked good questions back.","question":"Explain your last project to me as if I worked in finance."}}}],"exceptions":{}},{"id":"Felix Brandt","name":"Felix Brandt","background":"Self-taught, six years in games","stage":"screening","scorecards":[],"exceptions":{}},{"id":"Amara Diallo","name":"Amara Diallo","background":"Built payments at a neobank","stage":"interviews","scorecards":[{"interviewer":"Hana Sato","ratings":{"Communication":{"score":4,"note":"Made ledgers sound simple.","question":"Explain your last project to me as if I worked in finance."},"Product sense":{"score":3,"note":"Starts from the user.","question":"Tell me about a feature that you argued against building. What happened?"}}},{"interviewer":"Maya Okafor","ratings":{"System design":{"score":4,"note":"Found the double-booking race unprompted.","question":"Design a booking service that must never sell a seat twice. Where does it break first?"},"Debugging":{"score":3,"note":"Methodical.","question":"One checkout in fifty is slow, and only on Mondays. Where do you look first?"}}},{"interviewer":"Jonas Weber","ratings":{"System design":{"score":2,"note":"Reached for queues before asking about load.","question":"Sketch a system that you built. What would you change for ten times the load?"},"Debugging":{"score":4,"note":"Fast and calm.","question":"Tell me about a bug where your first three guesses were wrong."}}}],"exceptions":{}},{"id":"Tomás Rivera","name":"Tomás Rivera","background":"Platform engineer in logistics","stage":"interviews","scorecards":[{"interviewer":"Priya Raman","ratings":{"Communication":{"score":3,"note":"Quiet, but precise.","question":"Explain your last project to me as if I worked in finance."},"Product sense":{"score":3,"note":"Cut scope sensibly.","question":"Tell me about a feature that you argued against building. What happened?"}}},{"interviewer":"Luis Ortega","ratings":{"System design":{"score":4,"note":"The best answer that I've heard to this.","question":"Design a booking service that must never sell a seat twice. Where does it break first?"},"Security":{"score":3,"note":"Spotted the token leak.","question":"Here's a password reset flow. How would you attack it?"}}},{"interviewer":"Maya Okafor","ratings":{"Debugging":{"score":4,"note":"Asked what runs on Mondays.","question":"One checkout in fifty is slow, and only on Mondays. Where do you look first?"},"Mentoring":{"score":3,"note":"Patient.","question":"Who is better at their job because of you, and what did you do?"}}}],"exceptions":{}},{"id":"Wen Zhao","name":"Wen Zhao","background":"Full-stack at a health charity","stage":"interviews","scorecards":[{"interviewer":"Priya Raman","ratings":{"Communication":{"score":3,"note":"Warm and direct.","question":"Explain your last project to me as if I worked in finance."},"Product sense":{"score":4,"note":"Would phone ten users first.","question":"Tell me about a feature that you argued against building. What happened?"}}},{"interviewer":"Jonas Weber","ratings":{"Debugging":{"score":2,"note":"Guessed, and didn't measure.","question":"One checkout in fifty is slow, and only on Mondays. Where do you look first?"}}}],"exceptions":{}},{"id":"Ingrid Solberg","name":"Ingrid Solberg","background":"Led our last security audit","stage":"offer","scorecards":[{"interviewer":"Hana Sato","ratings":{"Communication":{"score":3,"note":"Writes very well.","question":"Explain your last project to me as if I worked in finance."},"Product sense":{"score":3,"note":"Pragmatic.","question":"Tell me about a feature that you argued against building. What happened?"}}},{"interviewer":"Maya Okafor","ratings":{"System design":{"score":4,"note":"Thinks about failure first.","question":"Design a booking service that must never sell a seat twice. Where does it break first?"},"Debugging":{"score":4,"note":"Relentless.","question":"One checkout in fifty is slow, and only on Mondays. Where do you look first?"}}}],"exceptions":{"Security":{"reason":"She ran our security audit in the spring, and we've read her report.","signed_by":"Dana Whitfield"}}},{"id":"Kofi Mensah","name":"Kofi Mensah","background":"Tech lead at a newspaper","stage":"hired","scorecards":[{"interviewer":"Priya Raman","ratings":{"Communication":{"score":4,"note":"A natural explainer.","question":"Explain your last project to me as if I worked in finance."},"Product sense":{"score":4,"note":"Knows what to leave out.","question":"Tell me about a feature that you argued against building. What happened?"}}},{"interviewer":"Jonas Weber","ratings":{"System design":{"score":3,"note":"Sound.","question":"Design a booking service that must never sell a seat twice. Where does it break first?"},"Debugging":{"score":3,"note":"Steady.","question":"One checkout in fifty is slow, and only on Mondays. Where do you look first?"},"Security":{"score":3,"note":"Good instincts.","question":"Here's a password reset flow. How would you attack it?"}}},{"interviewer":"Maya Okafor","ratings":{"Mentoring":{"score":4,"note":"Three of his juniors now lead teams.","question":"Who is better at their job because of you, and what did you do?"}}}],"exceptions":{}},{"id":"Oscar Lind","name":"Oscar Lind","background":"Data scientist","stage":"screening","exit":"wrong_experience","scorecards":[],"exceptions":{}},{"id":"Bea Costa","name":"Bea Costa","background":"Agency developer","stage":"screening","exit":"pay","scorecards":[{"interviewer":"Hana Sato","ratings":{"Communication":{"score":3,"note":"","question":"Explain your last project to me as if I worked in finance."}}}],"exceptions":{}},{"id":"Ravi Nair","name":"Ravi Nair","background":"Search engineer","stage":"interviews","exit":"too_slow","scorecards":[{"interviewer":"Hana Sato","ratings":{"Communication":{"score":3,"note":"","question":"Explain your last project to me as if I worked in finance."}}},{"interviewer":"Luis Ortega","ratings":{"System design":{"score":4,"note":"","question":"Design a booking service that must never sell a seat twice. Where does it break first?"}}}],"exceptions":{}},{"id":"Elif Kaya","name":"Elif Kaya","background":"Startup founder","stage":"interviews","exit":"too_slow","scorecards":[{"interviewer":"Hana Sato","ratings":{"Communication":{"score":3,"note":"","question":"Explain your last project to me as if I worked in finance."}}}],"exceptions":{}},{"id":"Sam Porter","name":"Sam Porter","background":"Backend developer","stage":"interviews","exit":"below_the_bar","scorecards":[{"interviewer":"Hana Sato","ratings":{"Communication":{"score":3,"note":"","question":"Explain your last project to me as if I worked in finance."}}},{"interviewer":"Maya Okafor","ratings":{"System design":{"score":2,"note":"","question":"Design a booking service that must never sell a seat twice. Where does it break first?"},"Debugging":{"score":1,"note":"","question":"One checkout in fifty is slow, and only on Mondays. Where do you look first?"}}}],"exceptions":{}},{"id":"Yara Mansour","name":"Yara Mansour","background":"Staff engineer","stage":"interviews","exit":"other_offer","scorecards":[{"interviewer":"Hana Sato","ratings":{"Communication":{"score":3,"note":"","question":"Explain your last project to me as if I worked in finance."}}},{"interviewer":"Priya Raman","ratings":{"Product sense":{"score":4,"note":"","question":"Tell me about a feature that you argued against building. What happened?"}}}],"exceptions":{}},{"id":"Dmitri Volkov","name":"Dmitri Volkov","background":"Database engineer","stage":"offer","exit":"pay","scorecards":[{"interviewer":"Hana Sato","ratings":{"Communication":{"score":3,"note":"","question":"Explain your last project to me as if I worked in finance."}}},{"interviewer":"Priya Raman","ratings":{"Product sense":{"score":3,"note":"","question":"Tell me about a feature that you argued against building. What happened?"}}},{"interviewer":"Jonas Weber","ratings":{"System design":{"score":4,"note":"","question":"Design a booking service that must never sell a seat twice. Where does it break first?"},"Debugging":{"score":3,"note":"","question":"One checkout in fifty is slow, and only on Mondays. Where do you look first?"},"Security":{"score":3,"note":"","question":"Here's a password reset flow. How would you attack it?"}}}],"exceptions":{}}],"panel":[{"id":"Maya Okafor","name":"Maya Okafor","skills":["System design","Debugging","Mentoring"],"is_away":false},{"id":"Jonas Weber","name":"Jonas Weber","skills":["System design","Debugging","Security"],"is_away":false},{"id":"Priya Raman","name":"Priya Raman","skills":["Product sense","Communication"],"is_away":false},{"id":"Luis Ortega","name":"Luis Ortega","skills":["System design","Security"],"is_away":false},{"id":"Hana Sato","name":"Hana Sato","skills":["Product sense","Communication","Mentoring"],"is_away":false}]},{"id":"support","title":"Support Team Lead","openings":1,"skills":[{"id":"Customer empathy","name":"Customer empathy","is_required":true,"questions":["A customer is angry about something that's their own mistake. Write the first reply.","When did a complaint change your mind about your own product?"]},{"id":"Prioritization","name":"Prioritization","is_required":true,"questions":["Five things are urgent, and you can do two. How do you choose, and whom do you tell?","What did you stop doing last year, and what did that cost?"]},{"id":"Mentoring","name":"Mentoring","is_required":true,"questions":["Who is better at their job because of you, and what did you do?","A new colleague keeps making the same mistake. How does your third talk go?"]}],"candidates":[{"id":"Callum Reid","name":"Callum Reid","background":"Hotel front desk manager","stage":"screening","scorecards":[],"exceptions":{}},{"id":"Zoe Adler","name":"Zoe Adler","background":"Runs support for a bike shop chain","stage":"interviews","scorecards":[{"interviewer":"Hana Sato","ratings":{"Customer empathy":{"score":4,"note":"Heard the real complaint.","question":"A customer is angry about something that's their own mistake. Write the first reply."},"Mentoring":{"score":3,"note":"Coaches weekly.","question":"Who is better at their job because of you, and what did you do?"}}},{"interviewer":"Priya Raman","ratings":{"Customer empathy":{"score":2,"note":"Quick to quote the policy.","question":"When did a complaint change your mind about your own product?"}}}],"exceptions":{}}],"panel":[{"id":"Hana Sato","name":"Hana Sato","skills":["Customer empathy","Mentoring"],"is_away":false},{"id":"Priya Raman","name":"Priya Raman","skills":["Customer empathy","Prioritization"],"is_away":false}]}]