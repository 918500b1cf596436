# Notes

## Open questions about the spec
1. **When is a fence "between" a point and a robot?** Here, when every straight line from the point
   to the robot's reach meets a fence. So ground behind a free-standing panel is hatched if the
   panel hides every reach completely, even though a person could walk round it. The other reading,
   that no walk leads from the point to a robot, would hatch less.
2. **What if a reach sticks out past a fence?** The fence isn't trusted to stop the robot. The part
   that sticks out has zero speed, and ground with a clear line to it isn't hatched.
3. **What's the speed between two rows of the table?** The nearer-to-the-robot row's, with no
   interpolation. Below the first row it's zero, and beyond the last row it's the last row's.
4. **Does a robot behind a fence count toward the separation distance?** Yes, at any point that
   isn't hatched. That can only lower the speed.

## Rules that must always hold
1. A table is rejected if any speed in it is higher than the speed at a greater distance.
2. Coming closer never lets the robots go faster: the speed for a distance is never above the speed
   for a larger one, and never above what the table gives.
3. Where no sensor would see me, the speed is zero.
4. Where a robot can reach me, the speed is zero.
5. Ground with a fence between it and every robot is hatched, and never looks safe. No other ground
   is hatched.
6. The map never takes me to be farther from a robot than I am.
